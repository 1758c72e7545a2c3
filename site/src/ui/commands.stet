// The keyboard's shortcuts, and the palette that jumps to a member from any screen.
import widgets/shortcuts
import ../records/register { MemberId }
import ../store
import ../store/history
import ./leaving

pub type Action = find | undo | redo | open_member(MemberId)

pub const keyed: List<shortcuts.Command<Action>> = [
  shortcuts.Command { id: Action.find, label: "Find a member", keys: "mod+k" },
  shortcuts.Command { id: Action.undo, label: "Undo", keys: "mod+z" },
  shortcuts.Command { id: Action.redo, label: "Redo", keys: "mod+shift+z" },
]

var is_finding = false

pub fn run(action: Action) {
  match action {
    :find => @is_finding = true
    // The clerk means an edit to the form, and not the last change to the register.
    :undo | :redo if leaving.has_unsaved_work => {}
    :undo => history.step_back()
    :redo => history.step_forward()
    :open_member(id) => leaving.go_to("/members/{id}")
  }
}

pub view MemberFinder() {
  if @is_finding {
    members = store.register.members.map((id, member) => {
      shortcuts.Command { id: Action.open_member(id), label: "{member.person.name}, {id}" }
    })

    <shortcuts.Palette
      commands={members.sorted_by(it => it.label[..])}
      on.run={run(value)}
      on.close={@is_finding = false}
    />
  }
}
