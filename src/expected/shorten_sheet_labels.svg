<svg xmlns='http://www.w3.org/2000/svg' width='226' height='308' viewBox='-20 -20 226 308' font-family='Arial, Helvetica, Liberation Sans, sans-serif' text-anchor='middle' fill='#1f2430'>
<rect x='-20' y='-20' width='226' height='308' fill='#fff'/>
<path class='tint' d='M 5 156 A 16 16 0 0 1 21 140 L 165 140 A 16 16 0 0 1 181 156 L 181 247 A 16 16 0 0 1 165 263 L 21 263 A 16 16 0 0 1 5 247 Z' fill='#1f66c1' fill-opacity='0.08'/>
<path class='tint' d='M 5 30 A 16 16 0 0 1 21 14 L 165 14 A 16 16 0 0 1 181 30 L 181 105 A 16 16 0 0 1 165 121 L 21 121 A 16 16 0 0 1 5 105 Z' fill='#c94f0c' fill-opacity='0.08'/>
<g class='patch' fill='#fff' font-weight='bold'><path d='M 5 156 A 16 16 0 0 1 21 140 L 165 140 A 16 16 0 0 1 181 156 L 181 247 A 16 16 0 0 1 165 263 L 21 263 A 16 16 0 0 1 5 247 Z' fill='none' stroke='#1f66c1' stroke-width='2' stroke-dasharray='none'/><rect x='14' y='130' width='53' height='20' rx='10' fill='#1f66c1'/><text font-size='13'><tspan x='40' y='144'>Free</tspan></text></g>
<g class='patch' fill='#fff' font-weight='bold'><path d='M 5 30 A 16 16 0 0 1 21 14 L 165 14 A 16 16 0 0 1 181 30 L 181 105 A 16 16 0 0 1 165 121 L 21 121 A 16 16 0 0 1 5 105 Z' fill='none' stroke='#c94f0c' stroke-width='2' stroke-dasharray='none'/><rect x='14' y='4' width='45' height='20' rx='10' fill='#c94f0c'/><text font-size='13'><tspan x='36' y='18'>Pro</tspan></text></g>
<g class='item'><rect x='19' y='158' width='147' height='40' rx='5' fill='#fff' stroke='#c9ced8'/><text font-size='13'><tspan x='92' y='174'>Single sign-on: Not</tspan><tspan font-size='0'> </tspan><tspan x='92' y='190'>included</tspan></text></g>
<g class='item'><rect x='19' y='202' width='147' height='24' rx='5' fill='#fff' stroke='#c9ced8'/><text font-size='13'><tspan x='92' y='218'>Storage: 10 GB</tspan></text></g>
<g class='item'><rect x='19' y='230' width='147' height='24' rx='5' fill='#fff' stroke='#c9ced8'/><text font-size='13'><tspan x='92' y='246'>Continuous int…: 500</tspan></text></g>
<g class='item'><rect x='14' y='32' width='158' height='24' rx='5' fill='#fff' stroke='#c9ced8'/><text font-size='13'><tspan x='93' y='48'>Single sign-on</tspan></text></g>
<g class='item'><rect x='14' y='60' width='158' height='24' rx='5' fill='#fff' stroke='#c9ced8'/><text font-size='13'><tspan x='93' y='76'>Storage: 100 GB</tspan></text></g>
<g class='item'><rect x='14' y='88' width='158' height='24' rx='5' fill='#fff' stroke='#c9ced8'/><text font-size='13'><tspan x='93' y='104'>Continuous int…: 3,000</tspan></text></g>
</svg>
