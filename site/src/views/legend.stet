import icons { Icon }
import ../rules/schedule { Stage }
import ./words

pub view Legend() {
  <ul class="legend" aria-label="Legend">
    for stage in Stage.all {
      <li><span class="swatch stage-{stage.name}"></span>{stage.label}</li>
    }
    <li><span class="swatch stage-site_work"></span>{words.site_work}</li>
    <li><span class="swatch stage-wait"></span>{words.waiting}</li>
    <li><span class="swatch lots"></span>"Finished lots"</li>
    <li><span class="swatch missed"></span>"Missed sales"</li>
    <li>
      <span class="diamond" data-tip="It's filled in once that day has come"></span>
      "Deposit turns nonrefundable"
    </li>
    <li><Icon name={icons.flag_triangle_right}/>"Closing deadline"</li>
  </ul>
}
