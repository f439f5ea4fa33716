<svg xmlns="http://www.w3.org/2000/svg" width="1200" height="790.0" viewBox="0 0 1200 790.0"
  role="img" font-family="Helvetica, Arial, sans-serif" font-size="14" fill="#1d2733">
<title>Work flow and finish dates</title>
<desc>12 tickets open on 2026-03-16.

Backlog  6
Doing    6
Done     6

In the last 2 weeks, 2 arrived, 6 were finished and 2 were canceled.
This forecast leaves out 1 of the open tickets.
That&#39;s little history, so treat these dates with caution.

85%  by 2026-04-13  in 4 weeks

Deadline 2026-03-24: 0% chance in 1 whole week.

85%  cut 8 more (3 started)

Started means any open stage but Backlog.
</desc>
<rect width="100%" height="100%" fill="#ffffff"/>
<text x="64.0" y="44" font-size="24" font-weight="700">Work flow and finish dates</text>
<text x="64.0" y="70" fill="#566170">12 tickets open on 16 Mar 2026. In the last 2 weeks, 2 arrived, 6 were finished and 2 were canceled.</text>
<text x="64.0" y="92" font-weight="600">This forecast leaves out 1 of the open tickets.</text>
<text x="64.0" y="114" font-weight="600">That&#39;s little history, so treat these dates with caution.</text>
<text x="64.0" y="136" font-weight="600">Deadline 24 Mar 2026: 0% chance in 1 whole week.</text>
<text class="advice" x="64.0" y="158" font-size="13"><tspan font-weight="700" fill="#5b3a9b">85%</tspan> cut 8 more (3 started)</text>
<text x="64.0" y="180" font-size="13" fill="#566170">Started means any open stage but Backlog.</text>
<g font-size="12" fill="#566170"><path d="M64.0,658.0 H980.0" stroke="#e3e7ec"/>
<text x="56.0" y="662.0" text-anchor="end">0</text>
<path d="M64.0,547.5 H980.0" stroke="#e3e7ec"/>
<text x="56.0" y="551.5" text-anchor="end">5</text>
<path d="M64.0,436.9 H980.0" stroke="#e3e7ec"/>
<text x="56.0" y="440.9" text-anchor="end">10</text>
<path d="M64.0,326.4 H980.0" stroke="#e3e7ec"/>
<text x="56.0" y="330.4" text-anchor="end">15</text>
<path d="M85.4,658.0 v6" stroke="#8792a1"/>
<text x="85.4" y="680.0" text-anchor="middle">2 Mar</text>
<path d="M235.0,658.0 v6" stroke="#8792a1"/>
<text x="235.0" y="680.0" text-anchor="middle">9 Mar</text>
<path d="M384.6,658.0 v6" stroke="#8792a1"/>
<text x="384.6" y="680.0" text-anchor="middle">16 Mar</text>
<path d="M533.5,658.0 v6" stroke="#8792a1"/>
<text x="533.5" y="680.0" text-anchor="middle">23 Mar</text>
<path d="M682.3,658.0 v6" stroke="#8792a1"/>
<text x="682.3" y="680.0" text-anchor="middle">30 Mar</text>
<path d="M831.1,658.0 v6" stroke="#8792a1"/>
<text x="831.1" y="680.0" text-anchor="middle">6 Apr</text>
<path d="M980.0,658.0 v6" stroke="#8792a1"/>
<text x="980.0" y="680.0" text-anchor="middle">13 Apr</text>
</g>
<path d="M64.0,658.0 H980.0" stroke="#8792a1"/>
<pattern id="hatch" width="7" height="7" patternUnits="userSpaceOnUse" patternTransform="rotate(45)">
<rect width="1.5" height="7" fill="#b3261e" opacity="0.7"/>
</pattern>
<polygon class="band" points="64.0,260.1 106.7,260.1 128.1,238.0 149.5,260.1 256.4,260.1 277.7,238.0 299.1,260.1 384.6,260.1 384.6,392.7 363.2,591.7 235.0,591.7 213.6,658.0 64.0,658.0" fill="#c9d3df"><title>Backlog</title></polygon>
<polygon class="band" points="64.0,658.0 213.6,658.0 235.0,591.7 363.2,591.7 384.6,392.7 384.6,525.4 363.2,591.7 235.0,591.7 213.6,658.0 64.0,658.0" fill="#7ea6d8"><title>Doing</title></polygon>
<polygon class="band" points="64.0,658.0 213.6,658.0 235.0,591.7 363.2,591.7 384.6,525.4 384.6,658.0 64.0,658.0" fill="#6fb59b"><title>Done</title></polygon>

<clipPath id="plot"><rect width="982.0" height="658.0"/></clipPath>
<g clip-path="url(#plot)"><polygon class="shade" points="384.6,525.4 533.5,459.1 682.3,392.7 831.1,326.4 980.0,282.2 980.0,282.2 831.1,326.4 682.3,392.7 533.5,459.1 384.6,525.4" fill="#2e8b6b" opacity="0.18"/>
<polygon class="shade" points="384.6,525.4 533.5,459.1 682.3,392.7 831.1,326.4 980.0,282.2 980.0,282.2 831.1,326.4 682.3,392.7 533.5,459.1 384.6,525.4" fill="#2e8b6b" opacity="0.18"/>
<polygon class="shade" points="384.6,525.4 533.5,459.1 682.3,392.7 831.1,326.4 980.0,282.2 980.0,282.2 831.1,326.4 682.3,392.7 533.5,459.1 384.6,525.4" fill="#2e8b6b" opacity="0.18"/>
<polyline class="level" points="384.6,525.4 533.5,459.1 682.3,392.7 831.1,326.4 980.0,282.2" fill="none" stroke="#1f6b52" stroke-linejoin="round"/>
</g>
<path d="M384.6,658.0 V282.2 H980.0" fill="none" stroke="#566170" stroke-dasharray="4 3"/>
<text x="392.6" y="650.0" font-size="12" fill="#566170">Forecast</text>
<path class="deadline-line" d="M554.7,658.0 V214.0" fill="none" stroke="#5b3a9b" stroke-width="2"/>
<text class="deadline-label" x="548.7" y="226.0" text-anchor="end" font-size="13" font-weight="700" fill="#5b3a9b">Deadline 24 Mar 2026</text>
<path d="M980.0,282.2 V194.0" stroke="#1f6b52"/>
<circle class="finish" cx="980.0" cy="282.2" r="4" fill="#1f6b52" stroke="#ffffff"><title>in 4 weeks</title></circle>
<text x="974.0" y="206.0" text-anchor="end" font-size="13"><tspan font-weight="700" fill="#1f6b52">85%</tspan> by 13 Apr 2026</text>

<g font-size="12" fill="#566170">
<text x="64.0" y="712.0">The fan shows work finished or canceled, less new work. It meets the dashed line when nothing is left open.</text>
<text x="64.0" y="730.0">The forecast has its own time scale.</text>
<text x="64.0" y="748.0">Its shades hold the middle 40%, 70% and 90% of 10,000 futures, each made of past weeks drawn at random (seed 1).</text>
<text x="64.0" y="766.0">The dashed line is 1 ticket below today's total, because the forecast leaves out that much work.</text>
</g>
<g transform="translate(1004.0 238.0)">
<rect width="16" height="16" rx="3" fill="#c9d3df"/>
<text x="24" y="13">Backlog</text>
<text x="176" y="13" text-anchor="end" font-weight="600">6</text>
</g>
<g transform="translate(1004.0 282.0)">
<rect width="16" height="16" rx="3" fill="#7ea6d8"/>
<text x="24" y="13">Doing</text>
<text x="176" y="13" text-anchor="end" font-weight="600">6</text>
</g>
<g transform="translate(1004.0 326.0)">
<rect width="16" height="16" rx="3" fill="#6fb59b"/>
<text x="24" y="13">Done</text>
<text x="176" y="13" text-anchor="end" font-weight="600">6</text>
</g>

</svg>
