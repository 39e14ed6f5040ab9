import router

// Draws nothing. While `is_on`, the browser asks before it reloads or closes the page.
pub view AskBeforeLeaving(is_on: Bool) {
  task ask {
    run while is_on

    await router.ask_before_leaving("Leave without saving what you’ve typed?")
  }
}
