// The original rules, and then each amendment with what it changes from the set before.
import icons
import ../service/rules { Amendment }
import ../store
import ./differences { differences }
import ./tables { RowButton }
import ./words { day_text }

pub view AmendmentList(on.correct: Amendment, on.remove: Amendment) {
  <ol class="sets" aria-label="The original rules and their amendments">
    <li>
      <div class="set">
        <strong>"Original rules"</strong>
        <span class="muted">
          if store.rules.amendments.first() is some(first) {
            "In force before {day_text(first.from)}. They're set out below."
          } else {
            "In force on every day, since there are no amendments. They're set out below."
          }
        </span>
      </div>
    </li>
    for amendment in store.rules.amendments key amendment.from {
      name = "the amendment from {day_text(amendment.from)}"
      <li>
        <div class="set">
          <strong>"From {day_text(amendment.from)}"</strong>
          <Changes amendment={amendment}/>
        </div>
        <div class="row-buttons">
          <RowButton
            verb="Correct"
            row={name}
            icon={icons.pencil}
            on.click={on.correct(amendment)}
          />
          <RowButton verb="Remove" row={name} icon={icons.trash_2} on.click={on.remove(amendment)}/>
        </div>
      </li>
    }
  </ol>
}

view Changes(amendment: Amendment) {
  lines = differences(store.rules.in_force(amendment.from - 1), amendment.rules)

  for line in lines { <span class="difference">{line}</span> }
  if lines.is_empty() { <span class="difference muted">"Changes nothing"</span> }
}
