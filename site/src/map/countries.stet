// The two countries' colors, and the line between them.
import ../rules/geometry { Point }
import ../rules/scraps { Scrap }
import ../rules/sheet
import ../rules/survey { Survey }
import ./borderline { Borderline }
import ./paths

const beyond_sheet = paths.rings([
  [
    Point(-50.0, -50.0),
    Point(sheet.width + 50.0, -50.0),
    Point(sheet.width + 50.0, sheet.height + 50.0),
    Point(-50.0, sheet.height + 50.0),
  ],
])

// Every shape here is filled by the even-odd rule, so joining two paths gives what's in just one of
// them. That's why Serrava is exactly the ground that Aldermark isn't.
pub view Countries(survey: Survey) {
  live aldermark = paths.rings(survey.border)
  live north_bank = paths.rings([survey.north_bank()])

  <defs>
    <path id="aldermark" d={@aldermark}/>
    <path id="serrava" d={@aldermark + beyond_sheet}/>
    <clipPath id="in-aldermark"><use href="#aldermark" clip-rule="evenodd"/></clipPath>
    <clipPath id="in-serrava"><use href="#serrava" clip-rule="evenodd"/></clipPath>
    <pattern
      id="hatching"
      width="6"
      height="6"
      patternUnits="userSpaceOnUse"
      patternTransform="rotate(45)"
    >
      <path class="hatch" d="M3 0V6"/>
    </pattern>
  </defs>
  <g fill-rule="evenodd">
    <use class="wash aldermark" href="#aldermark" clip-path="url(#in-aldermark)"/>
    <use class="wash serrava" href="#serrava" clip-path="url(#in-serrava)"/>
    <path class="wrong-bank" fill="url(#hatching)" d={@aldermark + @north_bank}/>
  </g>
}

pub view Border(survey: Survey) {
  live parts = Borderline(survey)

  <path class="border floating" d={paths.lines(@parts.floating)}/>
  <path class="border fixed" d={paths.lines(@parts.fixed)}/>
  <path class="stones" d={@parts.markers.map(stone).join("")}/>
}

pub view Outline(scrap: Scrap) {
  live path = paths.rings(scrap.outline())

  <path class="scrap-glow" d={@path}/>
  <path class="scrap-outline" d={@path}/>
}

fn stone(at: Point) -> Text { "M{paths.pair(at)}m-1.8 -1.8h3.6v3.6h-3.6Z" }
