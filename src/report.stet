// Writes the report that an engineer reviews.
import unicode { Align, name_key }
import ./costs { cost_of }
import ./goal { Goal }
import ./rules { Breach }
import ./site { Arrangement, Site }
import ./study { Study, is_within_limit, total_leverage, worst_leverage }
import ./units { Unit, figure_of }
import ./verdict { Move, Verdict }

data Column { title: Text, arrangement: Arrangement }

const todays_subject = "Today's arrangement"
const old_subject = "The old rule's arrangement, which is only for comparison,"

pub fn report(
  study: Study,
  old_arrangement: Arrangement,
  answer: Verdict,
  wanted: Goal = :lightest,
  unit: Unit = :newton_metres,
) -> Text {
  // Each part is made from the arrangement that its title names.
  claim before mount_rows(site, columns) {
    site == study.site and are_columns(columns, site, old_arrangement, answer)
  }

  claim before load_rows(shown, columns, written_in) {
    shown == study
      and written_in == unit
      and are_columns(columns, study.site, old_arrangement, answer)
  }

  claim before moves_section(site, arrangement) {
    site == study.site and answer is :fits(offer) and arrangement == offer.arrangement
  }

  claim before cost_section(site, arrangement) {
    site == study.site and answer is :fits(offer) and arrangement == offer.arrangement
  }

  claim before move_lines(site, moves) {
    site == study.site
      and answer is :fits(offer)
      and verdict.moves(site, offer.arrangement) returned moves
  }

  claim before faults_section(shown, subject, arrangement, breaches, written_in) {
    shown == study
      and written_in == unit
      and (subject == todays_subject and arrangement == study.site.today()
        or subject == old_subject and arrangement == old_arrangement)
      and every breach: Breach {
        breaches.has(breach)
          == (rules.is_real(study.site, arrangement, breach)
            and not (subject == todays_subject and breach is :unplaced(_)))
      }
  }

  // It opens with the verdict.
  claim any headline(shown, said, asked, written_in) returned opening {
    shown == study
      and said == answer
      and asked == wanted
      and written_in == unit
      and result.starts_with(opening)
  }

  site = study.site
  var columns: List<Column> = [
    Column { title: "Today", arrangement: site.today() },
    Column { title: "Old rule", arrangement: old_arrangement },
  ]
  if answer is :fits(offer) {
    columns.push(Column { title: "Proposed", arrangement: offer.arrangement })
  }

  var sections: List<Text> = [
    unicode.format_table(mount_rows(site, columns), []),
    unicode.format_table(load_rows(study, columns, unit), [Align.left, :right, :right, :right]),
  ]
  if answer is :fits(offer) {
    sections.push(moves_section(site, offer.arrangement))
    if wanted is not :lightest { sections.push(cost_section(site, offer.arrangement)) }
  }

  // A new antenna isn't meant to have a mount today.
  today = rules.breaches(site, site.today()).filter(breach => breach is not :unplaced(_))
  sections.push(faults_section(study, todays_subject, site.today(), today, unit))
  old_breaches = rules.breaches(site, old_arrangement)
  sections.push(faults_section(study, old_subject, old_arrangement, old_breaches, unit))
  headline(study, answer, wanted, unit) + "\n" + sections.join("\n")
}

spec fn are_columns(
  columns: [Column],
  site: Site,
  old_arrangement: Arrangement,
  answer: Verdict,
) -> Bool {
  columns.size == (if answer is :fits(_) { 3 } else { 2 })
    and columns[0].title == "Today"
    and columns[0].arrangement.size == site.antennas.size
    and (every i, antenna in site.antennas { columns[0].arrangement[i] == antenna.mount_today() })
    and columns[1].title == "Old rule"
    and columns[1].arrangement == old_arrangement
    and if answer is :fits(offer) {
      columns[2].title == "Proposed" and columns[2].arrangement == offer.arrangement
    }
}

fn headline(study: Study, answer: Verdict, wanted: Goal, unit: Unit) -> Text {
  claim result.starts_with(match answer {
    :fits(_) => "There is room."
    :no_room(_) => "There is no room."
    :undecided(_) | :maybe_over_budget(_) => "Undecided."
    :over_budget(_) => "Over budget."
  })

  // An offer is called the best only if it's known to be, and by the goal that was asked for.
  claim if answer is :fits(offer) and offer.is_best {
    match wanted {
      :lightest => result.ends_with("No arrangement is lighter.\n")
      :cheapest => result.ends_with("No arrangement within the limit is cheaper.\n")
      :within(budget) => result.ends_with("within the budget of {budget} is lighter.\n")
    }
  }

  claim if answer is :fits(offer) and not offer.is_best {
    if wanted is :lightest {
      result.ends_with("The search stopped early, so a greater --effort may find a lighter one.\n")
    } else {
      result.ends_with("The search stopped early, so a greater --effort may find a better one.\n")
    }
  }

  claim if answer is :over_budget(needed) | :maybe_over_budget(needed) {
    result.ends_with("a budget of {needed}.\n")
  }

  claim before lightest_line(shown, written_in) {
    answer is :no_room(lightest) | :undecided(lightest) and shown == lightest and written_in == unit
  }

  match answer {
    :fits(offer) => {
      load = unit.amount(study.worst_load(offer.arrangement))
      limit = unit.amount(study.site.load_limit)
      "There is room. The proposed arrangement's worst load is {load}, "
        + "within the limit of {limit}.\n"
        + quality_line(wanted, offer.is_best)
    }
    :no_room(lightest) => {
      limit = unit.unmet_limit(study.site.load_limit, lightest)
      "There is no room. No arrangement keeps the placement rules and the limit of {limit}.\n"
        + lightest_line(lightest, unit)
        + unmountable_lines(study.site)
    }
    :undecided(lightest) => {
      "Undecided. The search stopped before it found room or ruled it out. Try a greater --effort.\n"
        + lightest_line(lightest, unit)
    }
    :over_budget(needed) => {
      :within(budget) = wanted else panic("only a budget can be too small")
      "Over budget. No arrangement within the limit costs {budget} or less.\n"
        + cheapest_line(needed)
    }
    :maybe_over_budget(needed) => {
      "Undecided. The search stopped before it found room within the budget or ruled it out. "
        + "Try a greater --effort.\n"
        + cheapest_line(needed)
    }
  }
}

table quality_line(wanted: Goal, is_best: Bool) -> Text {
  :lightest       | true  => "No arrangement is lighter.\n"
  :cheapest       | true  => "No arrangement within the limit is cheaper.\n"
  :within(budget) | true  => "No arrangement within the budget of {budget} is lighter.\n"
  :lightest       | false => "The search stopped early, so a greater --effort may find a lighter one.\n"
  _               | false => "The search stopped early, so a greater --effort may find a better one.\n"
}

fn cheapest_line(needed: Int) -> Text {
  "The cheapest one found would need a budget of {needed}.\n"
}

fn lightest_line(lightest: Int?, unit: Unit) -> Text {
  claim if lightest is some(load) { result.ends_with("a limit of {unit.needed_limit(load)}.\n") }

  load = lightest else return "None was found that keeps the placement rules.\n"
  needed = unit.needed_limit(load)
  "The lightest one found that keeps the placement rules would need a limit of {needed}.\n"
}

fn unmountable_lines(site: Site) -> Text {
  var lines = ""
  for antenna in site.antennas {
    suitable = List.filled_by(site.mounts.size, mount => rules.is_suitable(site, antenna, mount))
    if suitable.has(true) { continue }
    lines += if antenna.standing is :fixed(_) {
      "{antenna.name} is fixed to a mount that's too low or points the wrong way.\n"
    } else {
      "{antenna.name} has no mount that's high enough and points the right way.\n"
    }
  }

  lines
}

fn mount_rows(site: Site, columns: [Column]) -> List<List<Text>> {
  require columns.all(column => site.can_hold(column.arrangement))
  claim result.size == 1 + site.antennas.size
  claim every row in result { row.size == 2 + columns.size }
  claim every c, column in columns { result[0][2 + c] == column.title }

  // An antenna's row has its name, and under each title its mount in that arrangement.
  claim every a, antenna in site.antennas {
    row = result[1 + a]
    row[0].starts_with(antenna.name) and row[1] == antenna.tenant and every c, column in columns {
      row[2 + c]
        == if column.arrangement[a] is some(mount) { site.mounts[mount].label() } else { "-" }
    }
  }

  headings: List<Text> = ["Antenna", "Tenant"]
  var rows: List<List<Text>> = [headings + columns.map(column => column.title)]
  for index, antenna in site.antennas {
    name = if antenna.standing is :fixed(_) { "{antenna.name} (fixed)" } else { antenna.name }
    var row: List<Text> = [name, antenna.tenant]
    for column in columns {
      row.push(column.arrangement[index].map(mount => site.mounts[mount].label()) else "-")
    }

    rows.push(row)
  }

  rows
}

fn load_rows(study: Study, columns: [Column], unit: Unit) -> List<List<Text>> {
  require columns.all(column => study.site.can_hold(column.arrangement))
  claim result.size == study.site.winds.size + 2
  claim every row in result { row.size == 1 + columns.size }
  claim every c, column in columns { result[0][1 + c] == column.title }

  // Under each title is that arrangement's load in each wind, and then the greatest of those.
  claim every w in 0..study.site.winds.size {
    every c, column in columns {
      result[1 + w][1 + c] == figure_of(unit, total_leverage(study, column.arrangement, w))
    }
  }

  claim every c, column in columns {
    result[result.size - 1][1 + c] == figure_of(unit, worst_leverage(study, column.arrangement))
  }

  var rows: List<List<Text>> = [loads_row("Load in {unit.symbol}", columns, column => column.title)]
  for index, wind in study.site.winds {
    from = wind.from.text().without_trailing_zeros()
    speed = wind.speed.text().without_trailing_zeros()
    title = "From {from}° at {speed} m/s"
    rows.push(wind_row(study, index, title, columns, unit))
  }

  rows.push(
    loads_row("Worst", columns, column => unit.figure(study.worst_load(column.arrangement)))
  )
  rows
}

fn wind_row(study: Study, wind: Size, title: Str, columns: [Column], unit: Unit) -> List<Text> {
  require wind < study.site.winds.size
  claim result.size == 1 + columns.size
  claim every c, column in columns {
    result[1 + c] == figure_of(unit, total_leverage(study, column.arrangement, wind))
  }

  loads_row(title, columns, column => unit.figure(study.load(column.arrangement, wind)))
}

fn loads_row(title: Str, columns: [Column], cell: fn(Column) -> Text) -> List<Text> {
  claim result.size == 1 + columns.size

  var row: List<Text> = [title]
  for column in columns { row.push(cell(column)) }
  row
}

// With everything taken down first, each stage of the work is a part of today's arrangement or of
// the proposed one. So antennas can trade mounts, and no stage is heavier than both of those.
fn moves_section(site: Site, arrangement: Arrangement) -> Text {
  claim result.starts_with("No moves are needed.") == every i, antenna in site.antennas {
    arrangement[i] is none or arrangement[i] == antenna.mount_today()
  }

  moves = verdict.moves(site, arrangement)
  if moves.is_empty() { return "No moves are needed.\n" }

  "Moves (take down all that move before putting any up):\n" + move_lines(site, moves).join("")
}

fn move_lines(site: Site, moves: [Move]) -> List<Text> {
  require moves.all(move => {
    move.antenna < site.antennas.size
      and move.to < site.mounts.size
      and (move.from is not some(from) or from < site.mounts.size)
  })

  claim result.size == moves.size
  claim every i, move in moves {
    result[i].ends_with(" {site.mounts[move.to].label()}.\n")
      and result[i].starts_with(
        if move.from is some(from) {
          "  Move {site.antennas[move.antenna].name} from {site.mounts[from].label()} to"
        } else {
          "  Install {site.antennas[move.antenna].name} at"
        }
      )
  }

  moves.map(move => {
    name = site.antennas[move.antenna].name
    to = site.mounts[move.to].label()
    if move.from is some(from) {
      "  Move {name} from {site.mounts[from].label()} to {to}.\n"
    } else {
      "  Install {name} at {to}.\n"
    }
  })
}

fn cost_section(site: Site, arrangement: Arrangement) -> Text {
  claim result.starts_with(
    "Cost of the moves: " + signed_decimal(cost_of(site, arrangement)) + "\n"
  )

  moved =
    verdict.moves(site, arrangement).filter(move => move.from is not none).map(move => move.antenna)
  var lines = ""
  for _, antennas in moved.group_by(antenna => name_key(site.antennas[antenna].tenant)) {
    lines += tenant_line(site, antennas)
  }

  "Cost of the moves: {costs.of(site, arrangement)}\n" + lines
}

// `moved` has one tenant's antennas that move.
fn tenant_line(site: Site, moved: [Size]) -> Text {
  outage = site.outages.first_where(listed => listed.antennas.has(moved[0]))?.cost else 0
  total = outage + moved.sum(antenna => Int(site.antennas[antenna].move_cost))
  items = moved.map(antenna => "{site.antennas[antenna].name} {site.antennas[antenna].move_cost}")
  "  {site.antennas[moved[0]].tenant}: {total} (outage {outage}, {items.join(", ")})\n"
}

fn faults_section(
  study: Study,
  subject: Str,
  arrangement: Arrangement,
  breaches: [Breach],
  unit: Unit,
) -> Text {
  claim (result == "{subject} breaks no rule.\n")
    == (breaches.is_empty() and is_within_limit(study, arrangement))

  var faults = breaches.map(breach => describe(study.site, breach))
  excess = study.worst_load(arrangement) - study.site.load_limit
  if excess > 0 {
    faults.push("Its worst load is {unit.excess(excess)} over the limit.")
  }

  if faults.is_empty() { return "{subject} breaks no rule.\n" }

  "{subject} breaks these rules:\n" + faults.map(fault => "  {fault}\n").join("")
}

fn describe(site: Site, breach: Breach) -> Text {
  match breach {
    :unplaced(antenna) => "{site.antennas[antenna].name} has no mount."
    :unsuitable(antenna, fault) => "{site.antennas[antenna].name} {mount_fault_words(fault)}."
    :clash(a, b, fault) => {
      "{site.antennas[a].name} and {site.antennas[b].name} {pair_fault_words(fault)}."
    }
  }
}

table mount_fault_words(fault: rules.MountFault) -> Str {
  :moved    => "is fixed, but has been moved"
  :too_low  => "is below its lowest useful height"
  :misaimed => "points the wrong way"
}

table pair_fault_words(fault: rules.PairFault) -> Str {
  :shared_mount => "share a mount"
  :overlapping  => "overlap on their face"
  :too_close    => "are closer than their required separation"
}
