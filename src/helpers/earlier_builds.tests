// Data that earlier builds saved, for a scene to start from.
import ../main { play_on }

// The last build without releases saved this, when it imported the sample.
pub const before_terms = embed "../../samples/before_terms/"

// The last build without "Send again" saved this in a scene, so its passwords work here. Its admins
// are admin@example.com and josé@example.com, and it had given up on Ann's mail for Fall.
pub const before_resending = embed "../../samples/before_resending/"

pub fn play_on_saved(saved: [(Str, [u8])], scene: fn()) {
  paths = saved.map(((name, _)) => Text("data/{name}"))
  play_on(List.filled_by(saved.size, i => (paths[i][..], saved[i].1)), scene)
}
