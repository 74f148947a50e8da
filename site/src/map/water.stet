// The river, and the marks that it leaves.
import ../rules/meander { river_width }
import ../rules/survey { Survey }
import ./paths

pub view River(survey: Survey) {
  <defs><path id="river" d={paths.line(survey.river())}/></defs>
  <use class="river banks" href="#river" stroke-width={river_width + 1.6}/>
  <use class="river shallows" href="#river" stroke-width={river_width}/>
  <use class="river deeps" href="#river" stroke-width={river_width - 8.0}/>
}
