// Today's draft, department by department. This is where a head works.
import icons { Icon }
import locale
import ../../share/bidi { isolated }
import ../../share/money
import ../../src/account
import ../../src/budget { DraftDepartment }
import ../../src/packets { Cover }
import ../../src/register { DraftLine }
import ./layout { Shell }
import ./line_forms { AddLineDialog, ReviseDialog }
import ./three_totals { TodaysTotals }

view BudgetScreen() at "/budget" in Shell {
  live today = await Server.budget.today()
  live me = await Server.account.me()
  live shelf = await Server.packets.shelf()

  <title>"Today's draft"</title>
  <hgroup>
    <h1>"Today's draft"</h1>
    <p>"Tap a line to see how it got to its figure."</p>
  </hgroup>
  <TodaysTotals label="All departments come to" totals={@today.totals}/>
  if @today.departments.is_empty() {
    <p class="empty">
      "There are no departments yet."
      if @me.role is :clerk { <a href="/town">"Add the first one"</a> }
    </p>
  }

  // A head's own departments come first.
  for department in @today.departments.sorted_by(it => not it.may_revise) {
    <DepartmentCard
      department={department}
      is_yours={department.may_revise and @me.role is :head}
      names_sides={@today.totals.has_revenue}
      newest={@shelf.newest_first.first()}
    />
  }
}

view DepartmentCard(
  department: DraftDepartment,
  is_yours: Bool,
  names_sides: Bool,
  newest: Cover?,
) {
  var is_adding = false

  <div class="card department" class.yours={is_yours}>
    <div class="heading">
      <div>
        <h2>{isolated(department.name)}</h2>
        <p class="muted">
          if is_yours {
            "Your department"
          } else if not department.heads.is_empty() {
            "Headed by {locale.list(department.heads.map(it => isolated(it)))}"
          }
        </p>
      </div>
      if not names_sides {
        <strong class="subtotal money">
          {money.exact(department.subtotals.first()?.amount else 0)}
        </strong>
      }
    </div>
    if department.lines.is_empty() { <p class="muted">"It has no lines yet."</p> }
    for subtotal in department.subtotals key subtotal.side.name {
      if names_sides {
        <div class="heading side-heading">
          <h3>{subtotal.side.label}</h3>
          <strong class="subtotal money">{money.exact(subtotal.amount)}</strong>
        </div>
      }
      <ul>
        for line in department.lines if line.side == subtotal.side {
          <LineRow line={line} may_revise={department.may_revise} newest={newest}/>
        }
      </ul>
    }
    if department.may_revise {
      <button class="add" aria-label="Add a line to {department.name}" on.click={@is_adding = true}>
        <Icon name={icons.plus}/>"Add a line"
      </button>
    }
  </div>
  if @is_adding {
    <AddLineDialog department={department} on.close={@is_adding = false}/>
  }
}

view LineRow(line: DraftLine, may_revise: Bool, newest: Cover?) {
  var is_revising = false

  <li>
    <span class="name">
      <a href="/lines/{line.id}">{isolated(line.name)}</a>
      if newest is some(packet) and line.figure.last_entry > packet.last_entry {
        <small class="fresh paper-{packet.color.name}">"Changed since {packet.name}"</small>
      }
    </span>
    <span class="amount money">{money.exact(line.figure.amount)}</span>
    if may_revise {
      <button class="small" aria-label="Revise {line.name}" on.click={@is_revising = true}>
        "Revise"
      </button>
    }
    if @is_revising {
      <ReviseDialog line={line} on.close={@is_revising = false}/>
    }
  </li>
}
