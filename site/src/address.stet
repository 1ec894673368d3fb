// The page's address, whose `strip` names the puzzle in a shared link.
import browser
import router
import ./puzzle { Puzzle, from_code }

pub fn link_to(puzzle: Puzzle) -> Text {
  "{window.origin}{window.location.pathname}?strip={puzzle.code()}"
}

pub fn linked_puzzle() -> Puzzle? { from_code(router.query("strip") else "") }

// Whether the page opened with a link that names no strip, and hasn't dealt another since.
pub var is_link_damaged = false

task check_link {
  if router.query("strip") is some(code) and from_code(code) is none {
    @is_link_damaged = true
    router.replace(address_without_strip())
  }
}

fn address_without_strip() -> Href {
  query = URLSearchParams(window.location.search)
  query.delete("strip")

  // A browser leaves a fragment's backslashes as they are, but an Href can't have any.
  fragment = window.location.hash.replace(`\`, "%5C")
  safe_href("?{query.to_string()}{fragment}") else panic("the rest is escaped already")
}

// Call this when another strip is dealt. The address shouldn't go on naming one that's gone.
pub fn forget_link() {
  @is_link_damaged = false
  if router.query("strip") is not none { router.replace("?") }
}
