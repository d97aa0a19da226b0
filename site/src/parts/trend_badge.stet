import icons { Icon }
import ../rules/trend { Direction }

pub view TrendBadge(direction: Direction) {
  <span
    class="badge"
    class.success={direction == :growing}
    class.warning={direction == :fading}
    class.danger={direction is :stopped | :unused}
  >
    match direction {
      :growing => <Icon name={icons.trending_up}/>
      :fading => <Icon name={icons.trending_down}/>
      :stopped | :unused => <Icon name={icons.moon}/>
      :steady => <Icon name={icons.move_right}/>
      :too_early => <Icon name={icons.hourglass}/>
    }
    {direction.title}
  </span>
}
