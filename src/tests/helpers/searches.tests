// Runs the search with no board, and with less effort than the board gives it.
import /src/board { NamedPlan }
import /src/programme { Programme }
import /src/search { check, propose }
import /src/units { Plan }

// The whole search, as the board runs it. Returns none if it finds nothing better.
pub fn find_better(programme: Frozen<Programme>, given: NamedPlan, effort: Int) -> Plan? {
  check(programme.value, given, propose(programme, given, effort))
}
