<svg xmlns='http://www.w3.org/2000/svg' width='232' height='220' viewBox='-20 -20 232 220' font-family='Arial, Helvetica, Liberation Sans, sans-serif' text-anchor='middle' fill='#1f2430'>
<rect x='-20' y='-20' width='232' height='220' fill='#fff'/>
<path class='tint' d='M 5 94 A 16 16 0 0 1 21 78 L 171 78 A 16 16 0 0 1 187 94 L 187 159 A 16 16 0 0 1 171 175 L 21 175 A 16 16 0 0 1 5 159 Z' fill='#1f66c1' fill-opacity='0.08'/>
<path class='tint' d='M 11 24 A 10 10 0 0 1 21 14 L 171 14 A 10 10 0 0 1 181 24 L 181 113 A 16 16 0 0 1 165 129 L 27 129 A 16 16 0 0 1 11 113 Z' fill='#c94f0c' fill-opacity='0.08'/>
<g class='patch' fill='#fff' font-weight='bold'><path d='M 5 94 A 16 16 0 0 1 21 78 L 171 78 A 16 16 0 0 1 187 94 L 187 159 A 16 16 0 0 1 171 175 L 21 175 A 16 16 0 0 1 5 159 Z' fill='none' stroke='#1f66c1' stroke-width='2' stroke-dasharray='none'/><rect x='20' y='68' width='53' height='20' rx='10' fill='#1f66c1'/><text font-size='13'><tspan x='46' y='82'>Free</tspan></text></g>
<g class='patch' fill='#fff' font-weight='bold'><path d='M 11 24 A 10 10 0 0 1 21 14 L 171 14 A 10 10 0 0 1 181 24 L 181 113 A 16 16 0 0 1 165 129 L 27 129 A 16 16 0 0 1 11 113 Z' fill='none' stroke='#c94f0c' stroke-width='2' stroke-dasharray='none'/><rect x='20' y='4' width='45' height='20' rx='10' fill='#c94f0c'/><text font-size='13'><tspan x='42' y='18'>Pro</tspan></text></g>
<g class='item'><rect x='30' y='142' width='131' height='24' rx='5' fill='#fff' stroke='#c9ced8'/><text font-size='13'><tspan x='95' y='158'>⭐ Priority support</tspan></text></g>
<g class='item'><rect x='62' y='96' width='67' height='24' rx='5' fill='#fff' stroke='#c9ced8'/><text font-size='13'><tspan x='95' y='112'>⭐ Chat</tspan></text></g>
<g class='item'><rect x='20' y='32' width='152' height='24' rx='5' fill='#fff' stroke='#c9ced8'/><text font-size='13'><tspan x='96' y='48'>⭐️ Priority onboarding</tspan></text></g>
</svg>
