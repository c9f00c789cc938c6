// A drawing of a plant, which gains height and leaves with each stage, and turns gold in the last.
// It's the same for every crop.

const most_leaves = 7
const soil = 72
const leaf_gap = 7

pub view Plant(stage: Int, stage_count: Int) {
  live last_stage = max(stage_count - 1, 1)
  live leaves = (stage * most_leaves).ceil_div(@last_stage)
  live top = soil - 4 - leaf_gap * @leaves

  <svg class="plant" class.ripe={stage == @last_stage} viewBox="0 0 56 80" aria-hidden="true">
    if @leaves > 0 {
      <line class="stalk" x1="28" y1={soil} x2="28" y2={@top}/>
    }
    for leaf in 0..@leaves { <Leaf height={leaf + 1} is_left={leaf % 2 == 0}/> }
    if @leaves > 0 { <Leaf height={@leaves} is_left={@leaves % 2 == 0}/> }
    if 3 * stage >= 2 * @last_stage {
      <ellipse class="grain" cx="28" cy={@top - 6} rx="3.5" ry="8"/>
    }
    <path class="soil" d="M4 79 Q28 61 52 79 Z"/>
    if @leaves == 0 { <ellipse class="grain" cx="28" cy="73" rx="4.5" ry="3"/> }
  </svg>
}

view Leaf(height: Int, is_left: Bool) {
  <path
    class="leaf"
    d="M0 0 Q5 -14 22 -9 Q13 1 0 0 Z"
    transform="translate(28 {soil - 2 - leaf_gap * height}) scale({if is_left { -1 } else { 1 }} 1)"
  />
}
