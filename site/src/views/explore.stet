import icons { Icon }
import router

// A button that opens an uncharted sky, chosen at random.
pub view Explore(...button) {
  <button on.click={router.push("/?sky={Random.below(1_000_000)}")} ...>
    <Icon name={icons.telescope}/> "New sky"
  </button>
}
