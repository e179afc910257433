// Scenes run the real main on a simulated network, disk and clock.
import server/scenarios
import ./test_people { invited }  // so that stet eval has it

// Starts the server and runs a scene. Put any settings that the server needs here, as in "LIMIT=5".
pub fn play(scene: fn()) { play_on_disk([], scene) }

// The same, on a book that another scene saved in these files.
pub fn play_on_book(book: [(Str, [u8])], scene: fn()) {
  paths: List<Text> = book.map(((name, _)) => "data/{name}")
  var files = List<(Str, [u8])>()
  for at, path in paths { files.push((path, book[at].1)) }
  play_on_disk(files, () => {
    // Every scene uses the same idempotency keys, so the saved ones have to expire.
    scenarios.wait(25h)
    scene()
  })
}

fn play_on_disk(files: [(Str, [u8])], scene: fn()) {
  settings: [Str] = [
    "ADMIN_EMAIL=admin@example.com",
    "ADMIN_PASSWORD=a-password",
    "SMTP={scenarios.mail_relay_address("smtp")}",
    "MAIL_FROM=app@example.com",
    "SITE_URL=https://app.example",
  ]

  scenarios.run(main, settings: settings, files: files, scene)
}
