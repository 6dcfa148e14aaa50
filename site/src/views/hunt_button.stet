import icons { Icon }
import ../session

pub view HuntButton() {
  <button
    class="primary"
    data-tip="Try one slice after another, until one looks like a win. They all count."
    on.click={session.toggle_hunt()}
  >
    if session.is_hunting {
      <Icon name={icons.square}/>"Stop hunting"
    } else {
      <Icon name={icons.search}/>"Hunt for a win"
    }
  </button>
}
