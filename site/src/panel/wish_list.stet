// Saving the form's wish, and the wishes that have been saved.
import icons { Icon }
import ../rules/entry { longest_name, read_name }
import ../state/saved_wishes
import ../state/wishes
import ./unread { Unread }

pub view WishList() {
  var title = ""
  var is_title_bad = false

  fn save() {
    @is_title_bad = read_name(@title) is none
    (some(wish), some(name)) = (wishes.checked(), read_name(@title)) else return
    if await saved_wishes.save(name, wish) { @title = "" }
  }

  <h3 class="eyebrow">"Saved wishes"</h3>
  if saved_wishes.is_refused {
    <Unread what="Your saved wishes" meanwhile="none can be opened or saved"/>
    return
  }
  <form on.submit={await save()} on.input={@is_title_bad = false}>
    <input
      aria-label="Title"
      placeholder="A title for this wish"
      autocomplete="off"
      value={edit @title}
    />
    <button>"Save"</button>
  </form>
  if @is_title_bad {
    <p class="alert warning" role="alert">"A title needs 1 to {longest_name} characters."</p>
  }
  <ul class="tiles saved">
    for saved in saved_wishes.all {
      <li>
        <button
          class="plain tile"
          aria-label="Open: {saved.title}"
          on.click={wishes.open(saved.wish)}
        >
          {saved.title}
        </button>
        <button
          class="ghost icon"
          aria-label="Remove: {saved.title}"
          data-tip="Remove"
          on.click={saved_wishes.remove(saved)}
        >
          <Icon name={icons.trash}/>
        </button>
      </li>
    }
  </ul>
}
