import icons { Icon }
import ./shades { Shade }

pub view Legend() {
  <ul class="legend" aria-label="Legend">
    for shade in Shade.all {
      <li><span class="swatch stage-{shade.name}"></span>{shade.label}</li>
    }
    <li><span class="swatch lots"></span>"Finished lots"</li>
    <li><span class="swatch missed"></span>"Missed sales"</li>
    <li>
      <span class="diamond" data-tip="It's filled in once that day has come"></span>
      "Deposit turns nonrefundable"
    </li>
    <li><Icon name={icons.flag_triangle_right}/>"Closing deadline"</li>
  </ul>
}
