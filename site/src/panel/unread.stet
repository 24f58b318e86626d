import ../state/logbook { Reading }

// Says that the browser wouldn't give the page something that's saved, and what to do about it.
pub view Unread(what: Str, meanwhile: Str) {
  <p class="alert warning" role="alert">
    "{what} couldn't be read, so {meanwhile} for now. Reload the page to try again. "
    "If that doesn't help, check that your browser lets this site keep data."
  </p>
}

// Says why the logbook, or a world's entry in it, isn't ready. It says nothing once that's read.
pub view LogbookNotice(reading: Reading, meanwhile: Str) {
  match reading {
    :under_way => <p class="muted">"Opening your logbook…"</p>
    :refused => <Unread what="Your logbook" meanwhile={meanwhile}/>
    :damaged => <Unread what="This world's logbook entry" meanwhile={meanwhile}/>
    :done => {}
  }
}
