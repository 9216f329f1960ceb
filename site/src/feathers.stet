import icons { Icon }
import ./honors { most_feathers }

pub view Feathers(count: Int) {
  <span class="feathers" role="img" aria-label="{count} of {most_feathers} feathers">
    for at in 0..most_feathers {
      <span class.earned={at < count}><Icon name={icons.feather}/></span>
    }
  </span>
}
