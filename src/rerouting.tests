// Saving a reroute, by calls straight to the server.
import server/scenarios
import ./test_scouts { camps_of, play_on_the_older_book, scouts_camps }
import ./trips

with scenarios

test "a book from before there were reroutes opens with its trips as they were" {
  play_on_the_older_book(outfit => {
    listed = outfit.bo.send(Server.trips.list(false))
    expect listed.map(it => Text(it.name)) == ["Scouts", "Anglers"]
    expect listed.all(it => camps_of(it.booking) == scouts_camps)
  })
}
