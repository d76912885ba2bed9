// Lays out plans side by side, for a person to read.
import unicode { Align }
import ./advice { Advice }
import ./night { Night }
import ./outcome { Outcome }
import ./plan { Choice }
import ./prospects { Prospects, Winds }
import ./rulebook
import ./sound { Decibels, Level }
import ./workshop { Listed }

const homes_shown = 5

data Column { title: Text, choices: List<Choice> }
data Closest { name: Text, margin: Decibels }

// The advice is about the machines that the roll has as left.
pub fn text(advice: Advice, roll: [Listed]) -> Text {
  // The first line says whether there's a plan, and whether anything better was ruled out.
  claim result.starts_with(match (advice.recommended.choices, advice.recommended.is_exhaustive) {
    (some(_), true) => "The recommended plan meets every limit, and no valid plan produces more.\n"
    (some(_), false) => "The recommended plan meets every limit. A more productive one may exist.\n"
    (none, true) => "No plan meets every limit. The machines that must run are too loud.\n"
    (none, false) => "No plan that meets every limit was found, though one may exist.\n"
  })

  // Each table is printed, and is made from the advice's own plans, under the right titles.
  claim any production_table(prospects, columns) returned printed {
    prospects == advice.prospects and are_plans_of(advice, columns) and result.contains(printed)
  }

  claim any machine_table(night, machines, columns) returned printed {
    night == advice.prospects.forecast()
      and machines == roll
      and are_plans_of(advice, columns)
      and result.contains(printed)
  }

  claim any home_table(prospects, columns) returned printed {
    prospects == advice.prospects
      and are_plans_of(advice, columns)
      and result.contains(printed)
      and (prospects.has_outlooks() or result.ends_with(printed))
  }

  claim if advice.prospects.has_outlooks() {
    any weather_table(given, columns) returned printed {
      given == advice and are_plans_of(advice, columns) and result.ends_with(printed)
    }
  }

  prospects = advice.prospects
  night = prospects.forecast()
  var columns: List<Column> = [
    Column { title: "Usual shift", choices: plan.usual_shift(night) },
    Column { title: "Old plan", choices: advice.old_plan },
  ]

  Outcome { choices, is_exhaustive } = advice.recommended
  if choices is some(best) { columns.push(Column { title: "Recommended", choices: best }) }

  var sections: List<Text> = [
    "{headline(choices is not none, is_exhaustive)}\n" + down_line(roll),
    production_table(prospects, columns),
    machine_table(night, roll, columns),
    home_table(prospects, columns),
  ]

  if prospects.has_outlooks() { sections.push(weather_table(advice, columns)) }
  joined(sections)
}

fn joined(sections: [Text]) -> Text {
  require sections.size > 0
  claim result.starts_with(sections[0]) and result.ends_with(sections[sections.size - 1])
  claim every section in sections { result.contains(section) }

  var report = sections[0]
  for at in 1..sections.size {
    report.add("\n")
    report.add(sections[at])
  }

  report
}

spec fn are_plans_of(advice: Advice, columns: [Column]) -> Bool {
  night = advice.prospects.forecast()
  compared = [
    Column { title: "Usual shift", choices: night.machines.map(_ => Choice.running(0)) },
    Column { title: "Old plan", choices: advice.old_plan },
  ]

  match advice.recommended.choices {
    some(choices) => columns == compared + [Column { title: "Recommended", choices }]
    none => columns == compared
  }
}

table headline(has_plan: Bool, is_exhaustive: Bool) -> Str {
  true  | true  => "The recommended plan meets every limit, and no valid plan produces more."
  true  | false => "The recommended plan meets every limit. A more productive one may exist."
  false | true  => "No plan meets every limit. The machines that must run are too loud."
  false | false => "No plan that meets every limit was found, though one may exist."
}

// It's laid out as a table's one cell, so that a name reads just as it does in the machines' table.
fn down_line(roll: [Listed]) -> Text {
  names = roll.filter(machine => machine.status == :down).map(machine => machine.name)
  if names.is_empty() { return "" }
  unicode.format_table([["Down tonight: {names.join(", ")}"]], [])
}

fn production_table(prospects: Prospects, columns: [Column]) -> Text {
  // Each plan's row has its production, and says "all met" exactly if it's valid in every wind.
  claim any unicode.format_table(rows, _) returned printed {
    printed == result and rows.size > 0 and has_totals(rows[1..], prospects, columns)
  }

  night = prospects.forecast()
  nights = prospects.nights()
  usual_tonnes = plan.production(night, plan.usual_shift(night))
  var rows: List<List<Text>> = [["Plan", "Tonnes/h", "Kept", "Rules"]]
  for done, column in columns {
    invariant rows.size == 1 + done and has_totals(rows[1..], prospects, columns[..done])

    tonnes = plan.production(night, column.choices)
    kept = if usual_tonnes == 0 { "-" } else { "{100 * tonnes / usual_tonnes}%" }
    rows.push([column.title, tonnes.with_commas(), kept, verdict(nights, column.choices)])
  }

  unicode.format_table(rows, [:left, :right, :right])
}

spec fn has_totals(rows: [List<Text>], prospects: Prospects, columns: [Column]) -> Bool {
  rows.size == columns.size and every at, column in columns {
    rows[at] is [title, tonnes, _, rules]
      and title == column.title
      and tonnes == decimal_with_commas(rulebook.production(prospects.forecast(), column.choices))
      and (rules == "all met") == rulebook.is_valid_in_all(prospects.every_night(), column.choices)
  }
}

fn verdict(nights: [Night], choices: [Choice]) -> Text {
  claim (result == "all met") == rulebook.is_valid_in_all(nights, choices)

  if plan.is_valid_in_all(nights, choices) { return "all met" }
  night = nights[0]
  var faults = List<Text>(), homes_over = 0
  for home in 0..night.homes.size {
    if nights.any(each => not plan.meets_limit(each, choices, home)) { homes_over += 1 }
  }

  if homes_over > 0 {
    faults.push("over the limit at {homes_over.with_noun("home", "homes")}")
  }

  for at, machine in night.machines {
    if plan.lacks_trucks(night, choices, at) { faults.push("{machine.name} lacks trucks") }
    if machine.must_run() and choices[at] is :parked { faults.push("{machine.name} must run") }
  }

  "BROKEN: {faults.join("; ")}"
}

fn machine_table(night: Night, roll: [Listed], columns: [Column]) -> Text {
  // Every machine has a row, which names the mode that each plan really gives it.
  claim any unicode.format_table(rows, _) returned printed {
    printed == result
      and rows.size == 1 + roll.size
      and rows[0] == ["Machine"] + columns.map(column => column.title)
      and has_machines(rows[1..], night, roll, columns)
  }

  var rows: List<List<Text>> = [["Machine"]]
  rows[0].append(columns.map(column => column.title))
  var position = 0
  for done, machine in roll {
    invariant position == roll[..done].count(each => each.status == :left)
    invariant has_machines(rows[1..], night, roll[..done], columns)

    if machine.status == :left {
      rows.push(machine_row(night, columns, position))
      position += 1
    } else {
      rows.push(parked_row(machine, columns))
    }
  }

  unicode.format_table(rows, [])
}

spec fn has_machines(rows: [List<Text>], night: Night, roll: [Listed], columns: [Column]) -> Bool {
  rows.size == roll.size and every at, machine in roll {
    if machine.status == :left {
      is_machine_row(rows[at], night, columns, roll[..at].count(each => each.status == :left))
    } else {
      is_parked_row(rows[at], machine.name, columns)
    }
  }
}

fn parked_row(machine: Listed, columns: [Column]) -> List<Text> {
  claim is_parked_row(result, machine.name, columns)

  [name_cell(machine.name, machine.is_truck)] + columns.map(_ => "parked")
}

spec fn is_parked_row(row: [Text], name: Text, columns: [Column]) -> Bool {
  row.size == 1 + columns.size
    and (row[0] == name or row[0] == "  {name}")
    and every at in 0..columns.size { row[1 + at] == "parked" }
}

fn name_cell(name: Str, is_truck: Bool) -> Text {
  if is_truck { "  {name}" } else { name }
}

fn machine_row(night: Night, columns: [Column], at: Size) -> List<Text> {
  claim is_machine_row(result, night, columns, at)

  machine = night.machines[at]
  var row: List<Text> = [name_cell(machine.name, machine.role is :truck(_))]
  row.append(columns.map(column => plan.mode_of(night, column.choices, at)?.name else "parked"))
  row
}

spec fn is_machine_row(row: [Text], night: Night, columns: [Column], machine: Int) -> Bool {
  name = night.machines.get(machine)?.name else return false
  row.size == 1 + columns.size
    and (row[0] == name or row[0] == "  {name}")
    and every at, column in columns {
      row[1 + at] == (rulebook.mode_of(night, column.choices, machine)?.name else "parked")
    }
}

fn home_table(prospects: Prospects, columns: [Column]) -> Text {
  // Each home that's picked has a row, which says "over" under any plan that breaks its limit.
  claim any unicode.format_table(rows, _) returned printed {
    result.ends_with(printed)
      and rows.size > 0
      and rows[0]
        == ["Home", "Limit"]
          + columns.map(column => column.title)
          + ["Margin"]
          + if prospects.has_outlooks() { ["Worst in"] } else { [] }
      and any closest_homes(_, choices) returned homes {
        choices == columns[columns.size - 1].choices
          and rows.size == 1 + homes.size
          and every rank, home in homes { is_home_row(rows[1 + rank], prospects, columns, home) }
      }
  }

  nights = prospects.nights()
  homes = closest_homes(nights, columns[columns.size - 1].choices)
  var titles: List<Text> = ["Home", "Limit"]
  titles.append(columns.map(column => column.title))
  titles.push("Margin")

  var alignments = List.filled(titles.size, Align.right)
  alignments[0] = :left
  if prospects.has_outlooks() { titles.push("Worst in") }

  var rows: List<List<Text>> = [titles]
  rows.append(homes.map(home => home_row(prospects, nights, columns, home)))
  "Homes closest to their limits ({homes.size} of {nights[0].homes.size}), in dB(A)\n"
    + unicode.format_table(rows, alignments)
}

// Ranks the homes by their margins, and picks the closest and any that are over.
fn closest_homes(nights: [Night], choices: [Choice]) -> List<Size> {
  margins = List.filled_by(nights[0].homes.size, home => margin(nights, choices, home))
  var homes = List.filled_by(margins.size, home => Size(home))
  homes.sort_by(home => (margins[home] is none, margins[home] else 0))
  homes_over = margins.count(each => each is some(decibels) and decibels < 0)
  homes.truncate(max(homes_shown, homes_over))
  homes
}

fn home_row(prospects: Prospects, nights: [Night], columns: [Column], home: Size) -> List<Text> {
  proved require nights == prospects.every_night() and rulebook.is_one_mine(nights)
  claim is_home_row(result, prospects, columns, home)

  last_plan = columns[columns.size - 1].choices
  listener = prospects.forecast().homes[home]
  var row: List<Text> = [listener.name, "{listener.limit}"]
  row.append(columns.map(column => level_cell(nights, column.choices, home)))
  row.push(margin_cell(margin(nights, last_plan, home)))
  if prospects.has_outlooks() { row.push(worst_weather(prospects, last_plan, home) else "-") }
  row
}

spec fn is_home_row(row: [Text], prospects: Prospects, columns: [Column], home: Int) -> Bool {
  listener = prospects.forecast().homes.get(home) else return false
  row.size == columns.size + (if prospects.has_outlooks() { 4 } else { 3 })
    and row[0] == listener.name
    and every at, column in columns {
      row[2 + at].starts_with("over ")
        or is_met_in_all(prospects.every_night(), column.choices, home)
    }
}

spec fn is_met_in_all(nights: [Night], choices: [Choice], home: Int) -> Bool {
  every night in nights { rulebook.meets_limit(night, choices, home) }
}

fn weather_table(advice: Advice, columns: [Column]) -> Text {
  // Each weather has a row, in order, which ends with what its own plan produces.
  claim any unicode.format_table(rows, _) returned printed {
    result.ends_with(printed)
      and rows.size == 1 + advice.prospects.weathers.size
      and every at, winds in advice.prospects.weathers {
        is_weather_row(rows[1 + at], winds, columns, advice.alone[at])
      }
  }

  var titles: List<Text> = ["Weather"]
  titles.append(columns.map(column => column.title))
  titles.append(["Closest home", "Alone"])

  var alignments = List.filled(titles.size, Align.right)
  alignments[0] = :left
  alignments[1 + columns.size] = :left

  weathers = advice.prospects.weathers
  var rows: List<List<Text>> = [titles]
  rows.append(
    List.filled_by(weathers.size, at => weather_row(weathers[at], columns, advice.alone[at]))
  )
  "Least margin in each weather, in dB(A), and tonnes/h if planned for alone\n"
    + unicode.format_table(rows, alignments)
}

fn weather_row(winds: Winds, columns: [Column], alone: Outcome) -> List<Text> {
  claim is_weather_row(result, winds, columns, alone)

  night = winds.nights[0]
  closest = columns.map(column => closest_home(winds.nights, column.choices))
  var row: List<Text> = [winds.name]
  row.append(closest.map(home => margin_cell(home?.margin)))
  row.push(closest[columns.size - 1]?.name else "-")
  row.push(alone_cell(night, alone))
  row
}

spec fn is_weather_row(row: [Text], winds: Winds, columns: [Column], alone: Outcome) -> Bool {
  row.size == 3 + columns.size
    and row[0] == winds.name
    and is_alone_cell(row[2 + columns.size], winds.nights[0], alone)
}

fn alone_cell(night: Night, alone: Outcome) -> Text {
  claim is_alone_cell(result, night, alone)

  choices = alone.choices else return if alone.is_exhaustive { "no plan" } else { "none found" }
  tonnes = plan.production(night, choices).with_commas()
  if alone.is_exhaustive { tonnes } else { "at least {tonnes}" }
}

spec fn is_alone_cell(cell: Text, night: Night, alone: Outcome) -> Bool {
  match (alone.choices, alone.is_exhaustive) {
    (some(choices), true) => cell == decimal_with_commas(rulebook.production(night, choices))
    (some(choices), false) =>
      cell == "at least ".bytes + decimal_with_commas(rulebook.production(night, choices))
    (none, true) => cell == "no plan"
    (none, false) => cell == "none found"
  }
}

// These four return none if every machine is parked. A level is the highest in any of the winds.
fn level_at(nights: [Night], choices: [Choice], home: Size) -> Level? {
  // A printed level is above the limit exactly if the plan breaks that limit in some wind.
  claim if rulebook.is_one_mine(nights) {
    (result is some(level) and level > nights[0].homes[home].limit)
      == not is_met_in_all(nights, choices, home)
  }

  nights.filter_map(night => sound.combined(plan.levels_at(night, choices, home))).max()
}

fn margin(nights: [Night], choices: [Choice], home: Size) -> Decibels? {
  nights[0].homes[home].limit - try level_at(nights, choices, home)
}

// A tie goes to the earlier home.
fn closest_home(nights: [Night], choices: [Choice]) -> Closest? {
  var margins = List<Decibels>()
  for home in 0..nights[0].homes.size { margins.push(try margin(nights, choices, home)) }
  home = try margins.find_min_by(decibels => decibels)
  Closest { name: nights[0].homes[home].name, margin: margins[home] }
}

// A tie goes to the earlier weather.
fn worst_weather(prospects: Prospects, choices: [Choice], home: Size) -> Text? {
  margins = prospects.weathers.filter_map(winds => margin(winds.nights, choices, home))
  prospects.weathers[try margins.find_min_by(decibels => decibels)].name
}

fn level_cell(nights: [Night], choices: [Choice], home: Size) -> Text {
  proved require rulebook.is_one_mine(nights)
  claim result.starts_with("over ") or is_met_in_all(nights, choices, home)

  level = level_at(nights, choices, home) else return "silent"
  if level > nights[0].homes[home].limit { "over {level}" } else { "{level}" }
}

fn margin_cell(least: Decibels?) -> Text {
  if least is some(decibels) { "{decibels}" } else { "-" }
}
