// The river, and the marks that it leaves.
import ../rules/atlas { Atlas }
import ../rules/drawing { river_with_banks }
import ../rules/lake_names/labels { Label }
import ../rules/lakes { Lake }
import ../rules/meander { river_width }
import ../rules/sheet { Year }
import ../rules/survey { Survey }
import ./paths
import ./taps { Tappable, TappableRiver }

const years_between_ridges = 10

// Straight pieces with round joins paint just the ground that the stories have under water.
pub view River(survey: Survey) {
  <defs><path id="river" d={paths.line(survey.river())} stroke-linejoin="round"/></defs>
  <TappableRiver>
    <use class="river banks" href="#river" stroke-width={river_with_banks}/>
    <use class="river shallows" href="#river" stroke-width={river_width}/>
    <use class="river deeps" href="#river" stroke-width={river_width - 8.0}/>
  </TappableRiver>
}

// A faint line for each of the river's earlier courses, like the ridges that it leaves in the
// fields.
pub view OldCourses(atlas: Atlas, year: Year) {
  <g class="old-courses">
    for earlier in sheet.first_year..year by years_between_ridges {
      <OldCourse atlas={atlas} year={earlier}/>
    }
  </g>
}

view OldCourse(atlas: Atlas, year: Year) { <path d={paths.line(atlas.survey(year).river())}/> }

pub view Oxbow(lake: Lake, label: Label?, index: Size, year: Year) {
  live shores = lake.shores(year)
  live bed = paths.curve(lake.bed)

  <Tappable subject={:lake(index)} name={lake.name} class="lake">
    <path class="bed" d={@bed} stroke-width={river_width}/>
    if not @shores.is_empty() { <path class="pool" d={paths.rings(@shores)}/> }
    if label?.footprint.ink is some(name) {
      <path class="name-target" d={paths.line(name.line)} stroke-width={2.0 * name.reach}/>
    }
  </Tappable>
}

// This is drawn after all of the lakes, so that no later lake's bed can hide it. Browsers differ in
// which of the two elements they take the length from.
pub view LakeName(name: Str, label: Label, index: Size) {
  <path id="lake-name-{index}" fill="none" d={paths.curve(label.line)}/>
  <text class="lake-name" aria-hidden="true" textLength={label.width}>
    <textPath href="#lake-name-{index}" startOffset="50%" textLength={label.width}>{name}</textPath>
  </text>
}
