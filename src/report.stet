// Writes the report that an engineer reviews.
import unicode { Align }
import ./rules { Breach }
import ./site { Arrangement, Site }
import ./study { Study }
import ./verdict { Verdict }

data Column { title: Text, arrangement: Arrangement }

pub fn report(study: Study, old_arrangement: Arrangement, answer: Verdict) -> Text {
  site = study.site
  var columns: List<Column> = [
    Column { title: "Today", arrangement: site.today() },
    Column { title: "Old rule", arrangement: old_arrangement },
  ]
  if answer is :fits(offer) {
    columns.push(Column { title: "Proposed", arrangement: offer.arrangement })
  }

  var sections: List<Text> = [
    headline(study, answer),
    mounts_table(site, columns),
    loads_table(study, columns),
  ]
  if answer is :fits(offer) { sections.push(moves_section(site, offer.arrangement)) }

  // A new antenna isn't meant to have a mount today.
  today = rules.breaches(site, site.today()).filter(breach => breach is not :unplaced(_))
  sections.push(faults_section(study, "Today's arrangement", site.today(), today))
  sections.push(
    faults_section(
      study,
      "The old rule's arrangement, which is only for comparison,",
      old_arrangement,
      rules.breaches(site, old_arrangement),
    )
  )
  sections.join("\n")
}

fn headline(study: Study, answer: Verdict) -> Text {
  limit = "the limit of {study.site.load_limit} N·m"
  match answer {
    :fits(offer) => {
      load = study.worst_load(offer.arrangement)
      quality = if offer.is_best {
        "No arrangement is lighter."
      } else {
        "The search stopped early, so a greater --effort may find a lighter one."
      }

      "There is room. The proposed arrangement's worst load is {load} N·m, within {limit}.\n"
        + "{quality}\n"
    }
    :no_room(lightest) => {
      "There is no room. No arrangement keeps the placement rules and {limit}.\n"
        + lightest_line(lightest)
        + unmountable_lines(study.site)
    }
    :undecided(lightest) => {
      "Undecided. The search stopped before it found room or ruled it out. Try a greater --effort.\n"
        + lightest_line(lightest)
    }
  }
}

fn lightest_line(lightest: Int?) -> Text {
  load = lightest else return "None was found that keeps the placement rules.\n"
  "The lightest one found that keeps the placement rules would need a limit of {load} N·m.\n"
}

fn unmountable_lines(site: Site) -> Text {
  var lines = ""
  for antenna in site.antennas {
    suitable = List.filled_by(site.mounts.size, mount => rules.is_suitable(site, antenna, mount))
    if suitable.has(true) { continue }
    lines += if antenna.standing is :fixed(_) {
      "{antenna.name} is fixed to a mount that's too low or points the wrong way.\n"
    } else {
      "{antenna.name} has no mount that's high enough and points the right way.\n"
    }
  }

  lines
}

fn mounts_table(site: Site, columns: [Column]) -> Text {
  headings: List<Text> = ["Antenna", "Tenant"]
  var rows: List<List<Text>> = [headings + columns.map(column => column.title)]
  for index, antenna in site.antennas {
    name = if antenna.standing is :fixed(_) { "{antenna.name} (fixed)" } else { antenna.name }
    var row: List<Text> = [name, antenna.tenant]
    for column in columns {
      row.push(column.arrangement[index].map(mount => site.mounts[mount].label()) else "-")
    }

    rows.push(row)
  }

  unicode.format_table(rows, [])
}

// Loads have no thousands separator, since a comma marks the decimals in Brazil.
fn loads_table(study: Study, columns: [Column]) -> Text {
  var rows: List<List<Text>> = [loads_row("Load in N·m", columns, column => column.title)]
  for index, wind in study.site.winds {
    from = wind.from.text().without_trailing_zeros()
    speed = wind.speed.text().without_trailing_zeros()
    title = "From {from}° at {speed} m/s"
    rows.push(loads_row(title, columns, column => "{study.load(column.arrangement, index)}"))
  }

  rows.push(loads_row("Worst", columns, column => "{study.worst_load(column.arrangement)}"))
  unicode.format_table(rows, [Align.left, Align.right, Align.right, Align.right])
}

fn loads_row(title: Str, columns: [Column], cell: fn(Column) -> Text) -> List<Text> {
  var row: List<Text> = [title]
  for column in columns { row.push(cell(column)) }
  row
}

// With everything taken down first, each stage of the work is a part of today's arrangement or of
// the proposed one. So antennas can trade mounts, and no stage is heavier than both of those.
fn moves_section(site: Site, arrangement: Arrangement) -> Text {
  moves = verdict.moves(site, arrangement)
  if moves.is_empty() { return "No moves are needed.\n" }

  var text = "Moves (take down all that move before putting any up):\n"
  for move in moves {
    name = site.antennas[move.antenna].name
    to = site.mounts[move.to].label()
    text += if move.from is some(from) {
      "  Move {name} from {site.mounts[from].label()} to {to}.\n"
    } else {
      "  Install {name} at {to}.\n"
    }
  }

  text
}

fn faults_section(
  study: Study,
  subject: Str,
  arrangement: Arrangement,
  breaches: [Breach],
) -> Text {
  var faults = breaches.map(breach => describe(study.site, breach))
  excess = study.worst_load(arrangement) - study.site.load_limit
  if excess > 0 {
    faults.push("Its worst load is {excess} N·m over the limit.")
  }

  if faults.is_empty() { return "{subject} breaks no rule.\n" }

  "{subject} breaks these rules:\n" + faults.map(fault => "  {fault}\n").join("")
}

fn describe(site: Site, breach: Breach) -> Text {
  match breach {
    :unplaced(antenna) => "{site.antennas[antenna].name} has no mount."
    :unsuitable(antenna, fault) => "{site.antennas[antenna].name} {mount_fault_words(fault)}."
    :clash(a, b, fault) => {
      "{site.antennas[a].name} and {site.antennas[b].name} {pair_fault_words(fault)}."
    }
  }
}

table mount_fault_words(fault: rules.MountFault) -> Str {
  :moved    => "is fixed, but has been moved"
  :too_low  => "is below its lowest useful height"
  :misaimed => "points the wrong way"
}

table pair_fault_words(fault: rules.PairFault) -> Str {
  :shared_mount => "share a mount"
  :overlapping  => "overlap on their face"
  :too_close    => "are closer than their required separation"
}
