// One line of the budget, and every entry that it has had.
import icons { Icon }
import ../../share/bidi { isolated }
import ../../src/register { Change }
import ./big_figure { TodaysFigure }
import ./change_card { ChangeCard }
import ./layout { Shell }
import ./line_forms { RenameDialog, ReviseDialog }
import ./wording

type Editing = revising | renaming | correcting(mistake: Change)

view LineScreen(id: Int) at "/lines/{id}" in Shell {
  live history = await Server.register.for_line(id)
  live line = @history.line
  var editing: Editing? = none

  <title>{wording.line_name(@line.name, @line.side)}</title>
  <header>
    <hgroup>
      <h1>{isolated(@line.name)}</h1>
      <p>{isolated(@line.latest.department)}</p>
    </hgroup>
    if @history.may_revise {
      <button on.click={@editing = :renaming}>"Rename"</button>
      <button class="primary" on.click={@editing = :revising}>
        <Icon name={icons.pencil}/>"Revise"
      </button>
    }
  </header>
  <TodaysFigure
    label={if @line.side is :revenue { "Today this revenue line is" } else { "Today this line is" }}
    amount={@line.figure.amount}
  />

  <h2>"How it got there"</h2>
  <ol class="history">
    for change in @history.newest_first {
      <li class="card" class.corrected={change.corrected_by is not none}>
        <ChangeCard change={change} difference={change.difference}>
          <small class="muted">{cross_reference(change)}</small>
          if @history.may_revise {
            <button
              class="link"
              aria-label="Correct entry {change.number}"
              on.click={@editing = :correcting(change)}
            >
              "Correct this"
            </button>
          }
        </ChangeCard>
      </li>
    }
  </ol>

  match @editing {
    some(:revising) => <ReviseDialog line={@line} on.close={@editing = none}/>
    some(:renaming) => <RenameDialog line={@line} on.close={@editing = none}/>
    some(:correcting(mistake)) => <ReviseDialog
      line={@line}
      mistake={mistake}
      on.close={@editing = none}
    />
    none => {}
  }
}

fn cross_reference(change: Change) -> Text {
  var text = "Entry {change.number}"
  if change.kind is :corrected(mistake) { text.add(", correcting entry {mistake}") }
  if change.corrected_by is some(fix) { text.add(", corrected by entry {fix}") }
  text
}
