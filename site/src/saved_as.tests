// The keys that things are saved under. The tests spell them for themselves, and don't take them
// from the page, so that they fail if players' saves would no longer be found.
import ./rules/acts { Act }

pub const scrapbook = "scrapbook"
pub const any_encore_route = "encore-route/"

pub table act_route(act: Act) -> Str {
  :year     => "route/year"
  :voyage   => "route/voyage"
  :crossing => "route/crossing"
  :finale   => "route/finale"
}

pub fn encore_roses(encore: Int) -> Text { "encore/{encore}/roses" }

pub fn encore_ink(encore: Int) -> Text { "encore/{encore}/ink" }

// A route that was saved later has a higher serial number.
pub fn encore_route(serial: Int, encore: Int) -> Text { "{any_encore_route}{serial}/{encore}" }
