import icons { Icon }
import ../rules/notes { Standing }
import ../rules/trend { Direction }

// What the notes say of today takes the place of the trend.
pub view TrendBadge(direction: Direction, standing: Standing?) {
  if standing is some(noted) {
    <span class="badge">
      match noted {
        :on_project => <Icon name={icons.briefcase}/>
        :away => <Icon name={icons.plane}/>
        :left => <Icon name={icons.log_out}/>
      }
      {noted.title}
    </span>
  } else {
    <DirectionBadge direction={direction}/>
  }
}

view DirectionBadge(direction: Direction) {
  <span
    class="badge"
    class.success={direction == :growing}
    class.warning={direction == :fading}
    class.danger={direction is :stopped | :unused}
  >
    match direction {
      :growing => <Icon name={icons.trending_up}/>
      :fading => <Icon name={icons.trending_down}/>
      :stopped | :unused => <Icon name={icons.moon}/>
      :steady => <Icon name={icons.move_right}/>
      :too_early => <Icon name={icons.hourglass}/>
    }
    {direction.title}
  </span>
}
