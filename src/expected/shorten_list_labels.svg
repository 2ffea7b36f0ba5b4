<svg xmlns='http://www.w3.org/2000/svg' width='347' height='198' viewBox='-20 -20 347 198' font-family='Arial, Helvetica, Liberation Sans, sans-serif' text-anchor='middle' fill='#1f2430'>
<rect x='-20' y='-20' width='347' height='198' fill='#fff'/>
<path class='tint' d='M 5 30 A 16 16 0 0 1 21 14 L 286 14 A 16 16 0 0 1 302 30 L 302 137 A 16 16 0 0 1 286 153 L 21 153 A 16 16 0 0 1 5 137 Z' fill='#1f66c1' fill-opacity='0.08'/>
<g class='patch' fill='#fff' font-weight='bold'><path d='M 5 30 A 16 16 0 0 1 21 14 L 286 14 A 16 16 0 0 1 302 30 L 302 137 A 16 16 0 0 1 286 153 L 21 153 A 16 16 0 0 1 5 137 Z' fill='none' stroke='#1f66c1' stroke-width='2' stroke-dasharray='none'/><rect x='14' y='4' width='45' height='20' rx='10' fill='#1f66c1'/><text font-size='13'><tspan x='36' y='18'>Pro</tspan></text></g>
<g class='item'><rect x='14' y='32' width='122' height='40' rx='5' fill='#fff' stroke='#c9ced8'/><text font-size='13'><tspan x='75' y='56'>Storage: 100 GB</tspan></text></g>
<g class='item'><rect x='140' y='32' width='153' height='40' rx='5' fill='#fff' stroke='#c9ced8'/><text font-size='13'><tspan x='216' y='48'>Protected branch</tspan><tspan font-size='0'> </tspan><tspan x='216' y='64'>checks: 5</tspan></text></g>
<g class='item'><rect x='14' y='76' width='122' height='40' rx='5' fill='#fff' stroke='#c9ced8'/><text font-size='13'><tspan x='75' y='92'>Protected branch</tspan><tspan font-size='0'> </tspan><tspan x='75' y='108'>reviews: 2</tspan></text></g>
<g class='item'><rect x='140' y='76' width='153' height='40' rx='5' fill='#fff' stroke='#c9ced8'/><text font-size='13'><tspan x='216' y='92'>Support hou…: Mon to</tspan><tspan font-size='0'> </tspan><tspan x='216' y='108'>Fri: 9 to 5</tspan></text></g>
<g class='item'><rect x='14' y='120' width='122' height='24' rx='5' fill='#fff' stroke='#c9ced8'/><text font-size='13'><tspan x='75' y='136'>Daily 10:30…</tspan></text></g>
</svg>
