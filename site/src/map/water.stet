// The river, and the marks that it leaves.
import ../rules/atlas { Atlas }
import ../rules/geometry { Point }
import ../rules/lakes { Lake }
import ../rules/meander { river_width }
import ../rules/sheet { Year }
import ../rules/survey { Survey }
import ./paths
import ./tappable { Tappable }

const years_between_ridges = 10

// Straight pieces with round joins paint just the ground that the stories have under water.
pub view River(survey: Survey) {
  <defs><path id="river" d={paths.line(survey.river())} stroke-linejoin="round"/></defs>
  <use class="river banks" href="#river" stroke-width={river_width + 1.6}/>
  <use class="river shallows" href="#river" stroke-width={river_width}/>
  <use class="river deeps" href="#river" stroke-width={river_width - 8.0}/>
}

// A faint line for each of the river's earlier courses, like the ridges that it leaves in the
// fields.
pub view OldCourses(atlas: Atlas, year: Year) {
  <g class="old-courses">
    for earlier in sheet.first_year..year by years_between_ridges {
      <OldCourse atlas={atlas} year={earlier}/>
    }
  </g>
}

view OldCourse(atlas: Atlas, year: Year) { <path d={paths.line(atlas.survey(year).river())}/> }

pub view Oxbow(lake: Lake, name_line: [Point], index: Size, year: Year) {
  live shores = lake.shores(year)
  live bed = paths.curve(lake.bed)

  <Tappable subject={:lake(index)} name={lake.name} class="lake">
    <path class="bed" d={@bed} stroke-width={river_width}/>
    if not @shores.is_empty() {
      <path class="pool" d={paths.rings(@shores)}/>
      <LakeName lake={lake} line={name_line} index={index}/>
    }
  </Tappable>
}

view LakeName(lake: Lake, line: [Point], index: Int) {
  <path id="lake-name-{index}" fill="none" d={paths.curve(line)}/>
  <text class="lake-name">
    <textPath href="#lake-name-{index}" startOffset="50%">{lake.name}</textPath>
  </text>
}
