// A fisher's own rice, season by season.
import ../../src/closures
import ../../src/permits
import ../../src/statements
import ./layout { Shell }
import ./statement_card { StatementCard }
import ./words { say }

view OwnRiceScreen() at "/my-rice" in Shell {
  live statements = await Server.statements.mine()
  live own_permits = await Server.permits.mine()
  live today = await Server.closures.today()

  <title>{say(:your_rice)}</title>
  <hgroup><h1>{say(:your_rice)}</h1><p>{say(:rice_intro)}</p></hgroup>
  if @own_permits is none {
    <p class="alert">{say(:not_on_roll)}</p>
  } else if @statements.is_empty() {
    <p class="empty">{say(:no_seasons)}</p>
  }
  for statement in @statements { <StatementCard statement={statement} today={@today}/> }
}
