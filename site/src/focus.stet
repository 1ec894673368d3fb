// Where the player is taken after a move.

// The button that was pressed is about to go, so the focus needs somewhere else to be. On a phone,
// the mat may also have been scrolled out of sight.
pub fn look_at_mat() {
  Window.focus("notebook")
  Window.scroll_into_view("mat")
}

// A screen reader reads the heading that gets the focus, which says what fold is next.
pub fn look_at_question() {
  Window.focus("question")
  Window.scroll_into_view("notebook")
}
