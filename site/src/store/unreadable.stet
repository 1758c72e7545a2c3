// Saved texts that couldn't be read as a register. They're kept, so that they can be mended.
import ./saving { slot_key }

// Returns each of them, the latest first. The slot leaves one where it is until the next save, and
// then keeps it under "register.unread", "register.unread.2" and so on.
pub fn texts() -> List<Text> {
  var keys = Storage.keys(:local).filter(key => key.starts_with("{slot_key}.unread"))
  keys.sort_by(key => (key.size, key[..]))
  if saving.is_unreadable { keys.push(slot_key) }
  Set.of(keys.reversed().filter_map(key => Storage.get(:local, key))).into_list()
}
