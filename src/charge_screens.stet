// The screens that list the contracts and the converters, and explain the selected one.
import extra/term_ui as ui
import ./board { Board }
import ./details
import ./units { Wave }
import ./wording

const contract_columns = [
  ui.TableColumn { title: "Contract" },
  ui.TableColumn { title: "Per quarter", width: :fit, align: :right },
  ui.TableColumn { title: "Ends", width: :fit, align: :right },
  ui.TableColumn { title: "Stragglers", width: :fit, align: :right },
  ui.TableColumn { title: "Cost", width: :fit, align: :right },
]

const converter_columns = [
  ui.TableColumn { title: "Converter" },
  ui.TableColumn { title: "Per quarter", width: :fit, align: :right },
  ui.TableColumn { title: "Quarters", width: :fit, align: :right },
  ui.TableColumn { title: "Cost", width: :fit, align: :right },
]

pub fn show_contracts(board: Board, edit selected: Size) {
  programme = board.programme
  selected = ui.table_list(
    "contracts",
    contract_columns,
    programme.contracts.size,
    selected,
    height: :percent(35),
    (id, column) => {
      (contract, charge) = (programme.contracts[id], board.assessment.contracts[id])
      cells: [Text; 5] = [
        contract.name,
        contract.cost_per_quarter.with_commas(),
        programme.end_date(charge.end),
        "{charge.stragglers.size}",
        charge.cost.with_commas(),
      ]
      ui.label(cells[column], align: contract_columns[column].align)
    },
  )

  details.show(programme.contracts[selected].name, explain_contract(board, selected))
}

pub fn show_converters(board: Board, edit selected: Size) {
  programme = board.programme
  if programme.converters.is_empty() {
    ui.label("This programme has no converters.")
    return ui.spacer()
  }

  selected = ui.table_list(
    "converters",
    converter_columns,
    programme.converters.size,
    selected,
    height: :percent(35),
    (id, column) => {
      (converter, charge) = (programme.converters[id], board.assessment.converters[id])
      cells: [Text; 4] = [
        converter.name,
        converter.cost_per_quarter.with_commas(),
        "{charge.quarter_count()}",
        charge.cost.with_commas(),
      ]
      ui.label(cells[column], align: converter_columns[column].align)
    },
  )

  details.show(programme.converters[selected].name, explain_converter(board, selected))
}

fn explain_contract(board: Board, id: Size) -> List<Text> {
  (programme, plan) = (board.programme.value, board.current.plan)
  (contract, charge) = (programme.contracts[id], board.assessment.contracts[id])
  quarters = (charge.end + 1).with_noun("quarter", "quarters")
  var lines: List<Text> = ["It's paid for {quarters}, until {programme.end_date(charge.end)}."]
  missed = charge.missed_end else {
    lines.push("That's the first date on which it may end, so nobody is holding it up.")
    return lines
  }

  if missed < programme.first_open_wave() {
    lines.push("The earlier end date of {programme.end_date(missed)} has passed.")
    lines.push("These stragglers kept the contract past it:")
  } else {
    saving = (charge.end - missed) * contract.cost_per_quarter
    lines.push("Ending it on {programme.end_date(missed)} would save {saving.with_commas()}.")
    lines.push("For that, these stragglers have to move by {programme.wave_name(missed)}:")
  }

  for move in charge.stragglers.sorted_by(straggler => -plan[straggler]) {
    people = wording.people(programme.moves[move].people)
    lines.push("  {programme.wave_name(plan[move])}  {wording.move(programme, move)}, {people}")
  }

  lines
}

fn explain_converter(board: Board, id: Size) -> List<Text> {
  programme = board.programme.value
  var running = List<Wave>()
  for wave, is_running in board.assessment.converters[id].runs {
    if is_running { running.push(wave) }
  }

  if running.is_empty() {
    return ["It isn't needed, because no linked offices ever differ."]
  }

  var lines: List<Text> = ["It runs in {wording.waves(programme, running)}, for these links:"]
  for link in programme.converters[id].links {
    (from, until) = link.gap(board.current.plan)
    if from == until { continue }
    offices = "{programme.office_name(link.first)} and {programme.office_name(link.second)}"
    application = programme.application_of(link.first).name
    lines.push(
      "  {wording.span(programme, from, until - 1).pad_end(18)}  {offices} / {application}"
    )
  }

  lines
}
