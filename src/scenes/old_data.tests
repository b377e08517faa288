// Starting a server on what an earlier one wrote.
import server/scenarios { TestClient, anonymous, checkpoint }
import ../account { mailed_code, signed_in }
import ../main { play }
import ../reset

// The last server that didn't number its readings wrote this, for the steps of `school_is_saved`.
pub const unnumbered_data = embed "../../test/unnumbered_data/"

// The last server that took an expression in two encodings wrote this. Its inventor read each
// differently, and also listed `ö` in both encodings.
pub const twice_posted_data = embed "../../test/twice_posted_data/"

pub fn play_on(folder: [(Str, [u8])], scene: fn()) {
  paths = folder.map(((name, _)) => "data/{name}")
  play(files: List.filled_by(folder.size, at => (paths[at][..], folder[at].1)), scene)
}

// A scene can't check a real password hash, so they set their password again.
pub fn returning(name: Str) -> TestClient {
  since = checkpoint()
  anonymous().send(Server.reset.send_link("{name}@example.com"))
  anonymous().send(Server.reset.set_password(mailed_code(name, since), "a-password"))
  signed_in(name)
}
