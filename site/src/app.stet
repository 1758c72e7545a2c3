// Pension Service Record. Each screen has an address, and a file of its own in ui/.
import calls { CallError }
import ./ui/employers
import ./ui/layout { Layout }
import ./ui/member
import ./ui/members
import ./ui/rules_screen
import ./ui/worklist_screen

view NotFound(error: CallError) at else in Layout {
  <title>"Not found"</title>
  <div class="empty">
    <h1>{error.message}</h1>
    <a href="/">"See all members"</a>
  </div>
}
