// What the forms for a tournament and for a season have in common. The `<form>` itself isn't here,
// since it has to be in the view that has its draft.
import router

// Someone who isn't allowed is shown `refusal` in place of the form.
pub view FormScreen(title: Str, is_allowed: Bool, refusal: Str, children: view()) {
  <title>{title}</title>
  <main class="flow narrow">
    <h1>{title}</h1>
    if is_allowed { children() } else { <p class="alert">{refusal}</p> }
  </main>
}

// Cancel isn't a link, since what was typed would come back after following one.
pub view FormButtons(submit: Str, cancel_to: Href) {
  <footer>
    <button type="button" on.click={router.push(cancel_to)}>"Cancel"</button>
    <button class="primary">{submit}</button>
  </footer>
}
