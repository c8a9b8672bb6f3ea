// Adding many builds or editions at once, from a changelog or a spreadsheet. What's already listed
// is skipped, so the same list can be pasted again as it grows. A mistake on any line saves
// nothing.
import calls { CallError }
import server/backend { Staff, Tx }
import ../share/editions { Region }
import ./catalog { Build, BuildNumber, Changes, Revision, Serial, Title }
import ./games { EditionDetails }
import ./state { State }

pub type Lines = Text
  where not it.is_blank() and it.size <= 500_000, "Paste some lines, up to 500 KB of them."

pub data Tally { added: Int = 0, skipped: Int = 0 }

export mutation add_builds(_: Staff, edit db: State, lines: Lines) -> Tally {
  var tally = Tally {}
  for index, line in lines.lines() {
    invariant every listed: BuildNumber {
      match ((old db).builds.row(listed), db.builds.row(listed)) {
        (none, some(added)) => added.download is none
        (was, now) => was == now
      }
    }

    if line.is_blank() { continue }
    (number, build) = read_build(line, index + 1)
    if db.builds.has(number) {
      tally.skipped += 1
    } else {
      db.builds.insert(number, build)
      tally.added += 1
    }
  }

  tally
}

export mutation add_editions(_: Staff, edit db: State, edit tx: Tx, lines: Lines) -> Tally {
  var tally = Tally {}
  for index, line in lines.lines() {
    invariant only_adds_editions(old db, db)

    if line.is_blank() { continue }
    added = games.add_if_new(edit db, edit tx, read_edition(line, index + 1))
    if added is none { tally.skipped += 1 } else { tally.added += 1 }
  }

  tally
}

// The proofs of the rules need this of each step.
spec fn only_adds_editions(before: State, after: State) -> Bool {
  every id: Text {
    keeps_game = if before.games.has(id) { after.games.has(id) }
    keeps_game and match (before.editions.row(id), after.editions.row(id)) {
      (none, some(added)) => after.games.has(added.game_id)
      (was, now) => was == now
    }
  }
}

// Reads a line such as "142 Faster sound".
fn read_build(line: Str, line_number: Int) -> (BuildNumber, Build) {
  spaced = line.replace("\t", " ")
  (first_word, rest) = spaced.trim().cut(' ')
  number = BuildNumber.of(first_word.to_int() else 0)
    else fail mistake(line_number, "doesn't begin with a build number")
  changes = Changes.of((rest else "").trim())
    else fail mistake(line_number, "says what changed in over 200 characters")
  (number, Build { changes })
}

// Reads a line such as "Moss Knight | Japan | Rev 1 | MK-002". A spreadsheet's tabs serve as bars.
fn read_edition(line: Str, line_number: Int) -> EditionDetails {
  cells = line.split(if line.has('\t') { '\t' } else { '|' }).list().map(cell => cell.trim())
  if not (2 <= cells.size <= 4) {
    fail mistake(
      line_number,
      "needs a title and a region, and then at most a revision and a serial",
    )
  }

  EditionDetails {
    title: Title.of(cells[0])
      else fail mistake(line_number, "needs a title of up to 120 characters"),
    region: Region.from_name(cells[1].lower_ascii()) else fail mistake(
      line_number,
      "needs one of these regions: {Region.all.map(it => it.label).join(", ")}",
    ),
    revision: Revision.of(cells.get(2) else "")
      else fail mistake(line_number, "has a revision of over 40 characters"),
    serial: Serial.of(cells.get(3) else "")
      else fail mistake(line_number, "has a serial of over 40 characters"),
  }
}

fn mistake(line_number: Int, problem: Str) -> CallError {
  calls.invalid("Line {line_number} {problem}. Nothing was added.", field: "lines")
}
