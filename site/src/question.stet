// A question that the server has put about a form before it will save it.
import widgets/dialog { AlertDialog }

// Draw this inside the form, so that accepting submits that afresh. If one submit is refused, asks
// by `dialog.confirm` and then saves, the page still warns that the text may not have been saved.
pub view Question(title: Str, detail: Str, accept: Str, decline: Str, on.decline) {
  <AlertDialog class="confirm" aria-label={title} on.close={on.decline()}>
    <h2>{title}</h2>
    <p>{detail}</p>
    <div class="confirm-buttons">
      <button type="button" autofocus on.click={on.decline()}>{decline}</button>
      <button class="primary">{accept}</button>
    </div>
  </AlertDialog>
}
