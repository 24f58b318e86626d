// Says that the browser wouldn't give the page something that's saved, and what to do about it.
pub view Unread(what: Str, meanwhile: Str) {
  <p class="alert warning" role="alert">
    "{what} couldn't be read, so {meanwhile} for now. Reload the page to try again. "
    "If that doesn't help, check that your browser lets this site keep data."
  </p>
}
