// A rail with one garment for each size, filled as far as that size's requests are met.
import ./clothes { ClothingSize, Garment }
import ./filter { Filter }
import ./session
import ./tally

table outline(garment: Garment) -> Literal {
  :coat     => "M22 14Q19 3 30 3T38 14L48 17Q52 19 53 24L59 52 51 54 46 33 48 70H12L14 33 9 54 1 52 7 24Q8 19 12 17Z"
  :trousers => "M17 3H21V16H39V3H43V24Q48 44 48 70H34L30 40 26 70H12Q12 44 17 24Z"
  :deel     => "M25 3H35L36 8 47 11Q51 13 52 18L59 48 51 50 43 24 42 35 51 70H9L18 35 17 24 9 50 1 48 8 18Q9 13 13 11L24 8Z"
}

table seams(garment: Garment) -> Literal {
  :coat     => "M30 19V70M22 14Q30 23 38 14M18 52H25M35 52H42"
  :trousers => "M17 26H43M25 21H35M13 64H26M34 64H47"
  :deel     => "M24 8Q30 13 36 8M30 11V16H22L21 33M18 33H42M18 38H42M21 38 17 70"
}

table hook(garment: Garment) -> Literal {
  :trousers => "M30 -8V-1M19 4 30 -1 41 4"
  else      => "M30 -8V4"
}

pub view Rail(garment: Garment) {
  <figure>
    <ol>
      for size in ClothingSize.all { <Hanger garment={garment} size={size}/> }
    </ol>
    <figcaption>
      "The share of requests met in each size. Children's sizes are heights in cm."
    </figcaption>
  </figure>
}

view Hanger(garment: Garment, size: ClothingSize) {
  live percent = tally.demand(session.plan, Filter { garment, size }).percent_met()

  // An outline is 67 units high, and its hem is at 70.
  live level = 70.0 - 0.67 * F64(@percent else 100)

  <li class.unasked={@percent is none} style.flex-grow="{size.height}">
    <svg viewBox="0 -8 60 80" aria-hidden="true">
      <path class="hook" d={hook(garment)}/>
      <path class="unmet" d={outline(garment)}/>
      <svg y="{@level}" width="60" height="70" viewBox="0 {@level} 60 70">
        <path class="met" d={outline(garment)}/>
      </svg>
      <path class="seams" d={seams(garment)}/>
    </svg>
    <span>{size.label}</span>
    match @percent {
      none => <small>"–"</small>
      some(100) => <small>"all"</small>
      some(percent) => <strong>"{percent}%"</strong>
    }
  </li>
}
