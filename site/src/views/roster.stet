// All forty members in one table, to find who owes the most or whose seat is in danger.
import fields
import extra/data_table { column }
import ../attention
import ../rules/game { Game }
import ../rules/great_work { has_star }
import ../rules/house { Seat, all_seats }
import ./sheet { Sheet }

data Entry {
  seat: Seat,
  name: Text,
  loves: Text,
  likes: Text,
  dislikes: Text,
  favors: Int,
  limit: Int,
  sways_work: Bool,
  risk: Int,
  wish: Text,
}

pub Entry is fields.Fields

fn entry_for(game: Game, seat: Seat) -> Entry {
  member = game.house.members[seat]
  Entry {
    seat,
    name: member.name,
    loves: member.loves.label,
    likes: member.likes.label,
    dislikes: member.dislikes.label,
    favors: member.favors,
    limit: member.limit,
    sways_work: has_star(game, seat),
    risk: member.footing.risk,
    wish: member.wish?.label else "nothing more",
  }
}

pub view Roster(game: Game, on.close) {
  live entries = all_seats().map(seat => entry_for(game, seat))
  live columns = [
    column("name", "Member", width: 175),
    column("loves", "Loves", width: 85),
    column("likes", "Likes", width: 85),
    column("dislikes", "Dislikes", width: 100),
    column("sways_work", "Great work", width: 120),
    column("favors", "Owes", width: 90, numeric: true),
    column("limit", "Limit", width: 85, numeric: true),
    column(
      "risk",
      "Election risk",
      hidden: not game.is_election_ahead(),
      width: 130,
      numeric: true,
    ),
    column("wish", "Wants", width: 160),
  ]
  live table = data_table.table(
    @entries,
    entry => "{entry.seat}",
    @columns,
    default_sort: "-favors",
    is_paged: false,
  )

  fn show_card(seat: Seat) {
    attention.show_card(seat)
    on.close()
  }

  <Sheet title="The members" on.close={on.close()}>
    <data_table.Table
      table={@table}
      label="Members"
      cards={false}
      class="pin-first"
      style.max-height="68dvh"
    >
      view cell(entry, field) {
        match field {
          // Only a sitting has a card to show. On other screens a name is plain text.
          "name" if game.stage.is_sitting() => <button
            class="link"
            on.click={show_card(entry.seat)}
          >
            {entry.name}
          </button>
          "sways_work" => if entry.sways_work { "★" }
          "risk" => "{entry.risk}%"
          else => "{@table.cell_text(entry, field)}"
        }
      }
    </data_table.Table>
  </Sheet>
}
