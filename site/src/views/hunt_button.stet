import icons { Icon }
import ../state/hunt

pub view HuntButton() {
  <button
    class="primary"
    data-tip="Try one slice after another, until one looks like a win. They all count."
    on.click={hunt.toggle()}
  >
    if hunt.is_running {
      <Icon name={icons.square}/>"Stop hunting"
    } else {
      <Icon name={icons.search}/>"Hunt for a win"
    }
  </button>
}
