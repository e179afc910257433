// Books that earlier releases saved in a scene, and that have to go on opening. A scene on one of
// them starts on March 2.
import ./main { play_on_book }
import ./test_people { signed_in }
import ./test_scouts { Outfit }
import ./trips

// It has the people of `open_office`, and Eve has invited Zed as an admin.
const book_before_senders = embed "book_before_senders/"
pub const zeds_old_code = "3606abeec6e20be949ff754fbf13190n"

pub fn play_on_book_before_senders(scene: fn()) { play_on_book(book_before_senders, scene) }

// It's `open_sample`, with Bo's trip Anglers, which is like Scouts but launches on April 10.
const book_before_reroutes = embed "book_before_reroutes/"

pub fn play_on_book_before_reroutes(scene: fn(Outfit)) {
  play_on_book(book_before_reroutes, () => scene(saved_outfit()))
}

// It's `open_sample`, after Ann had saved a note on Scouts and canceled it.
const book_before_restoring = embed "book_before_restoring/"

pub fn play_on_book_before_restoring(scene: fn(Outfit)) {
  play_on_book(book_before_restoring, () => scene(saved_outfit()))
}

// The book's first trip is Scouts.
fn saved_outfit() -> Outfit {
  (mo, ann, bo) = (signed_in("mo"), signed_in("ann"), signed_in("bo"))
  scouts = copy ann.send(Server.trips.list(false))[0].id
  Outfit { mo, ann, bo, scouts }
}
