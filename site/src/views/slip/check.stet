// A line of the order or the bill, which is ticked if it's met.
import icons { Icon }

pub view Check(is_met: Bool, children: view()) {
  <li class.met={is_met}>
    <Icon
      name={if is_met { icons.circle_check } else { icons.circle }}
      role="img"
      aria-label={if is_met { "Met" } else { "Not met" }}
    />
    <span>children()</span>
  </li>
}
