// What parties are sent when shares are rounded. src/cap_table.tests tries the solver by itself.
import server/scenarios
import ../main { ask, log_in, model_of, row_of, set_up, with_server }

with scenarios

test "with few shares, a note can convert into none and money can buy none" {
  with_server(() => {
    set_up(["START 8000000 100", "ADD eve", "NOTE eve 50000 20 none", "ADD ivy"])
    _ = log_in("ivy")
    expect ask("ivy", "INVEST 79999") == "OK 5"

    model = model_of("ann")
    expect model.contains(" raised=79999.00 price=80000.000000\n")
    expect model.contains("\nTOTAL shares=100 ")
    expect row_of("eve").ends_with(" converted=0 by=discount at=64000.000000")
    expect row_of("ivy").contains(" invested=79999.00 bought=0 ")
  })
}
