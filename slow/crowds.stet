// Runs test/crowd.stet with 160 leavers, for every size of table and both kinds of address. Nobody
// at another table may wait a second. It takes over a minute, so the gate doesn't run it:
//
//     stet build && PROGRAM=tmp/main PORT=9000 stet run slow/crowds.stet
import ../test/crowd
import ../test/player { Address, check_all_under, with_server }

fn main() {
  for address in Address.all {
    for seat_count in 2..=5 {
      Console.print("tables of {seat_count}, from {address.name} addresses")
      with_server(2, port => {
        waits = crowd.outlast_a_crowd(port, address, 160, seat_count)
        waits.check_nobody_was_held_up()
        check_all_under(1s, waits.bystanders)
      })
    }
  }
}
