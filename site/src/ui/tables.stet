// What the tables share.
import icons { Icon }
import extra/data_table { Query }

// For a short table that's read whole. One that isn't paged would draw only the rows in view.
pub fn one_page(rows: Size) -> Query { Query { page_size: max(rows, 1) } }

pub view RowButton(verb: Str, row: Str, icon: icons.Drawing, ...button) {
  <button class="ghost icon small" aria-label="{verb} {row}" data-tip={verb} ...>
    <Icon name={icon}/>
  </button>
}
