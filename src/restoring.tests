// Restoring a canceled trip, by calls straight to the server.
import server/scenarios
import ./notes
import ./test_scouts { play_on_saved_sample }
import ./trips

with scenarios

// A scene saved this before trips could be restored. It's `open_sample`, after Ann had saved a note
// on Scouts and canceled it.
const older_book = embed "book_before_restoring/"

test "a book from before trips could be restored opens with Scouts still canceled" {
  play_on_saved_sample(older_book, outfit => {
    expect outfit.trip().canceled_by == "ann"
    expect outfit.ann.send(Server.notes.of_trip(outfit.scouts)) == "Two vegetarians"
  })
}
