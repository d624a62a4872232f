// Houses that the tests share.
import ./house { House }

pub const cottage_json: Str = embed "../examples/cottage.json"

pub fn cottage() -> House { House.parse(cottage_json) }

// The cottage, with some of its plan's text replaced.
pub fn cottage_with(before: Str, after: Str) -> House {
  require cottage_json.contains(before)

  House.parse(cottage_json.replace(before, after))
}
