// The bare ground, and the rulers along its edges.
import ../state/results
import ./frame { Frame }
import ./relief { Relief, round_step }

pub live contours = Relief(results.terrain)

pub view Ground() {
  plot = results.plot

  // An inner svg clips the contours, which run a little past the plot.
  <svg width={plot.width} height={plot.length} class="ground">
    <rect width={plot.width} height={plot.length} fill="hsl(27 50% 67%)"/>
    for layer in @contours.layers {
      <path
        class="contour"
        data-level={layer.level / 1000}
        d={layer.path}
        fill="hsl({27.0 + 13.0 * layer.tone} {50.0 + 12.0 * layer.tone}% {67.0 + 20.0 * layer.tone}%)"
      />
    }
  </svg>
}

pub view Rulers(frame: Frame) {
  plot = results.plot
  step = round_step(max(plot.width, plot.length) / 10)

  <g class="rulers" aria-hidden="true">
    <rect width={plot.width} height={plot.length}/>
    for east in 0..=plot.width by step {
      <g transform="translate({east} 0) scale({frame.unit})">
        <path d="M0 0v-5"/>
        <text y="-9" text-anchor="middle">
          if east == 0 { "0 m" } else { "{east}" }
        </text>
      </g>
    }
    for south in step..=plot.length by step {
      <g transform="translate(0 {south}) scale({frame.unit})">
        <path d="M0 0h-5"/>
        <text x="-8" y="4" text-anchor="end">"{south}"</text>
      </g>
    }
    <g transform="translate({plot.width} 0) scale({frame.unit})">
      <path d="M16 44V20m-4 7l4 -7l4 7"/>
      <text x="16" y="14" text-anchor="middle">"N"</text>
    </g>
  </g>
}
