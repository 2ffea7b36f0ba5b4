<svg xmlns='http://www.w3.org/2000/svg' width='497' height='472' viewBox='-20 -20 497 472' font-family='Arial, Helvetica, Liberation Sans, sans-serif' text-anchor='middle' fill='#1f2430'>
<rect x='-20' y='-20' width='497' height='472' fill='#fff'/>
<path class='tint' d='M 225 194 A 16 16 0 0 1 241 178 L 436 178 A 16 16 0 0 1 452 194 L 452 271 A 16 16 0 0 1 436 287 L 241 287 A 16 16 0 0 1 225 271 Z' fill='#1f66c1' fill-opacity='0.08'/>
<path class='tint' d='M 231 24 A 10 10 0 0 1 241 14 L 290 14 A 16 16 0 0 1 306 30 L 306 265 A 16 16 0 0 1 290 281 L 241 281 A 10 10 0 0 1 231 271 Z' fill='#c94f0c' fill-opacity='0.08'/>
<path class='tint' d='M 237 91 A 7 7 0 0 1 244 84 L 436 84 A 10 10 0 0 1 446 94 L 446 219 A 16 16 0 0 1 430 235 L 253 235 A 16 16 0 0 1 237 219 Z' fill='#1a8547' fill-opacity='0.08'/>
<path class='tint' d='M 243 113 A 5 5 0 0 1 248 108 L 435 108 A 5 5 0 0 1 440 113 L 440 219 A 10 10 0 0 1 430 229 L 253 229 A 10 10 0 0 1 243 219 Z' fill='#a62fa8' fill-opacity='0.08'/>
<path class='tint' d='M 115 392 A 16 16 0 0 1 131 376 L 199 376 A 16 16 0 0 1 215 392 L 215 411 A 16 16 0 0 1 199 427 L 131 427 A 16 16 0 0 1 115 411 Z' fill='#c4203f' fill-opacity='0.08'/>
<path class='tint' d='M 5 194 A 16 16 0 0 1 21 178 L 89 178 A 16 16 0 0 1 105 194 L 105 219 A 16 16 0 0 1 89 235 L 21 235 A 16 16 0 0 1 5 219 Z' fill='#08808f' fill-opacity='0.08'/>
<path class='tint' d='M 5 392 A 16 16 0 0 1 21 376 L 89 376 A 16 16 0 0 1 105 392 L 105 411 A 16 16 0 0 1 89 427 L 21 427 A 16 16 0 0 1 5 411 Z' fill='#8f6d00' fill-opacity='0.08'/>
<path class='tint' d='M 316 322 A 16 16 0 0 1 332 306 L 436 306 A 16 16 0 0 1 452 322 L 452 341 A 16 16 0 0 1 436 357 L 332 357 A 16 16 0 0 1 316 341 Z' fill='#5b46c9' fill-opacity='0.08'/>
<path class='tint' d='M 115 100 A 16 16 0 0 1 131 84 L 199 84 A 16 16 0 0 1 215 100 L 215 143 A 16 16 0 0 1 199 159 L 131 159 A 16 16 0 0 1 115 143 Z' fill='#5c7a12' fill-opacity='0.08'/>
<path class='tint' d='M 316 392 A 16 16 0 0 1 332 376 L 436 376 A 16 16 0 0 1 452 392 L 452 411 A 16 16 0 0 1 436 427 L 332 427 A 16 16 0 0 1 316 411 Z' fill='#7d4a2d' fill-opacity='0.08'/>
<path class='tint' d='M 5 322 A 16 16 0 0 1 21 306 L 89 306 A 16 16 0 0 1 105 322 L 105 341 A 16 16 0 0 1 89 357 L 21 357 A 16 16 0 0 1 5 341 Z' fill='#c92f80' fill-opacity='0.08'/>
<path class='tint' d='M 115 194 A 16 16 0 0 1 131 178 L 199 178 A 16 16 0 0 1 215 194 L 215 219 A 16 16 0 0 1 199 235 L 131 235 A 16 16 0 0 1 115 219 Z' fill='#4a5568' fill-opacity='0.08'/>
<path class='tint' d='M 115 30 A 16 16 0 0 1 131 14 L 199 14 A 16 16 0 0 1 215 30 L 215 49 A 16 16 0 0 1 199 65 L 131 65 A 16 16 0 0 1 115 49 Z' fill='#1f66c1' fill-opacity='0.08'/>
<g class='patch' fill='#fff' font-weight='bold'><path d='M 225 194 A 16 16 0 0 1 241 178 L 436 178 A 16 16 0 0 1 452 194 L 452 271 A 16 16 0 0 1 436 287 L 241 287 A 16 16 0 0 1 225 271 Z' fill='none' stroke='#1f66c1' stroke-width='2' stroke-dasharray='none'/><rect x='325' y='168' width='53' height='20' rx='10' fill='#1f66c1'/><text font-size='13'><tspan x='351' y='182'>Free</tspan></text></g>
<g class='patch' fill='#fff' font-weight='bold'><path d='M 231 24 A 10 10 0 0 1 241 14 L 290 14 A 16 16 0 0 1 306 30 L 306 265 A 16 16 0 0 1 290 281 L 241 281 A 10 10 0 0 1 231 271 Z' fill='none' stroke='#c94f0c' stroke-width='2' stroke-dasharray='none'/><rect x='252' y='4' width='45' height='20' rx='10' fill='#c94f0c'/><text font-size='13'><tspan x='274' y='18'>Pro</tspan></text></g>
<g class='patch' fill='#fff' font-weight='bold'><path d='M 237 91 A 7 7 0 0 1 244 84 L 436 84 A 10 10 0 0 1 446 94 L 446 219 A 16 16 0 0 1 430 235 L 253 235 A 16 16 0 0 1 237 219 Z' fill='none' stroke='#1a8547' stroke-width='2' stroke-dasharray='none'/><rect x='325' y='74' width='60' height='20' rx='10' fill='#1a8547'/><text font-size='13'><tspan x='355' y='88'>Team</tspan></text></g>
<g class='patch' fill='#fff' font-weight='bold'><path d='M 243 113 A 5 5 0 0 1 248 108 L 435 108 A 5 5 0 0 1 440 113 L 440 219 A 10 10 0 0 1 430 229 L 253 229 A 10 10 0 0 1 243 219 Z' fill='none' stroke='#a62fa8' stroke-width='2' stroke-dasharray='none'/><rect x='325' y='98' width='106' height='20' rx='10' fill='#a62fa8'/><text font-size='13'><tspan x='378' y='112'>Team yearly</tspan></text></g>
<g class='patch' fill='#fff' font-weight='bold'><path d='M 115 392 A 16 16 0 0 1 131 376 L 199 376 A 16 16 0 0 1 215 392 L 215 411 A 16 16 0 0 1 199 427 L 131 427 A 16 16 0 0 1 115 411 Z' fill='none' stroke='#c4203f' stroke-width='2' stroke-dasharray='none'/><rect x='124' y='366' width='82' height='20' rx='10' fill='#c4203f'/><text font-size='13'><tspan x='165' y='380'>Add-on 1</tspan></text></g>
<g class='patch' fill='#fff' font-weight='bold'><path d='M 5 194 A 16 16 0 0 1 21 178 L 89 178 A 16 16 0 0 1 105 194 L 105 219 A 16 16 0 0 1 89 235 L 21 235 A 16 16 0 0 1 5 219 Z' fill='none' stroke='#08808f' stroke-width='2' stroke-dasharray='none'/><rect x='14' y='168' width='82' height='20' rx='10' fill='#08808f'/><text font-size='13'><tspan x='55' y='182'>Add-on 2</tspan></text></g>
<g class='patch' fill='#fff' font-weight='bold'><path d='M 5 392 A 16 16 0 0 1 21 376 L 89 376 A 16 16 0 0 1 105 392 L 105 411 A 16 16 0 0 1 89 427 L 21 427 A 16 16 0 0 1 5 411 Z' fill='none' stroke='#8f6d00' stroke-width='2' stroke-dasharray='none'/><rect x='14' y='366' width='82' height='20' rx='10' fill='#8f6d00'/><text font-size='13'><tspan x='55' y='380'>Add-on 3</tspan></text></g>
<g class='patch' fill='#fff' font-weight='bold'><path d='M 316 322 A 16 16 0 0 1 332 306 L 436 306 A 16 16 0 0 1 452 322 L 452 341 A 16 16 0 0 1 436 357 L 332 357 A 16 16 0 0 1 316 341 Z' fill='none' stroke='#5b46c9' stroke-width='2' stroke-dasharray='none'/><rect x='325' y='296' width='82' height='20' rx='10' fill='#5b46c9'/><text font-size='13'><tspan x='366' y='310'>Add-on 4</tspan></text></g>
<g class='patch' fill='#fff' font-weight='bold'><path d='M 115 100 A 16 16 0 0 1 131 84 L 199 84 A 16 16 0 0 1 215 100 L 215 143 A 16 16 0 0 1 199 159 L 131 159 A 16 16 0 0 1 115 143 Z' fill='none' stroke='#5c7a12' stroke-width='2' stroke-dasharray='none'/><rect x='124' y='74' width='82' height='20' rx='10' fill='#5c7a12'/><text font-size='13'><tspan x='165' y='88'>Add-on 5</tspan></text></g>
<g class='patch' fill='#fff' font-weight='bold'><path d='M 316 392 A 16 16 0 0 1 332 376 L 436 376 A 16 16 0 0 1 452 392 L 452 411 A 16 16 0 0 1 436 427 L 332 427 A 16 16 0 0 1 316 411 Z' fill='none' stroke='#7d4a2d' stroke-width='2' stroke-dasharray='none'/><rect x='325' y='366' width='82' height='20' rx='10' fill='#7d4a2d'/><text font-size='13'><tspan x='366' y='380'>Add-on 6</tspan></text></g>
<g class='patch' fill='#fff' font-weight='bold'><path d='M 5 322 A 16 16 0 0 1 21 306 L 89 306 A 16 16 0 0 1 105 322 L 105 341 A 16 16 0 0 1 89 357 L 21 357 A 16 16 0 0 1 5 341 Z' fill='none' stroke='#c92f80' stroke-width='2' stroke-dasharray='none'/><rect x='14' y='296' width='82' height='20' rx='10' fill='#c92f80'/><text font-size='13'><tspan x='55' y='310'>Add-on 7</tspan></text></g>
<g class='patch' fill='#fff' font-weight='bold'><path d='M 115 194 A 16 16 0 0 1 131 178 L 199 178 A 16 16 0 0 1 215 194 L 215 219 A 16 16 0 0 1 199 235 L 131 235 A 16 16 0 0 1 115 219 Z' fill='none' stroke='#4a5568' stroke-width='2' stroke-dasharray='none'/><rect x='124' y='168' width='82' height='20' rx='10' fill='#4a5568'/><text font-size='13'><tspan x='165' y='182'>Add-on 8</tspan></text></g>
<g class='patch' fill='#fff' font-weight='bold'><path d='M 115 30 A 16 16 0 0 1 131 14 L 199 14 A 16 16 0 0 1 215 30 L 215 49 A 16 16 0 0 1 199 65 L 131 65 A 16 16 0 0 1 115 49 Z' fill='none' stroke='#1f66c1' stroke-width='2' stroke-dasharray='9 4'/><rect x='124' y='4' width='82' height='20' rx='10' fill='#1f66c1'/><text font-size='13'><tspan x='165' y='18'>Add-on 9</tspan></text></g>
<g class='item'><rect x='365' y='248' width='26' height='24' rx='5' fill='#fff' stroke='#c9ced8'/><text font-size='13'><tspan x='378' y='264'>a</tspan></text></g>
<g class='item'><rect x='258' y='248' width='33' height='24' rx='5' fill='#fff' stroke='#c9ced8'/><text font-size='13'><tspan x='274' y='264'>ab</tspan></text></g>
<g class='item'><rect x='361' y='196' width='33' height='24' rx='5' fill='#fff' stroke='#c9ced8'/><text font-size='13'><tspan x='377' y='212'>ac</tspan></text></g>
<g class='item'><rect x='254' y='196' width='40' height='24' rx='5' fill='#fff' stroke='#c9ced8'/><text font-size='13'><tspan x='274' y='212'>abc</tspan></text></g>
<g class='item'><rect x='261' y='32' width='26' height='24' rx='5' fill='#fff' stroke='#c9ced8'/><text font-size='13'><tspan x='274' y='48'>b</tspan></text></g>
<g class='item'><rect x='258' y='126' width='33' height='24' rx='5' fill='#fff' stroke='#c9ced8'/><text font-size='13'><tspan x='274' y='142'>bc</tspan></text></g>
<g class='item'><rect x='365' y='126' width='26' height='24' rx='5' fill='#fff' stroke='#c9ced8'/><text font-size='13'><tspan x='378' y='142'>c</tspan></text></g>
<g class='item'><rect x='134' y='394' width='62' height='24' rx='5' fill='#fff' stroke='#c9ced8'/><text font-size='13'><tspan x='165' y='410'>Extra 1</tspan></text></g>
<g class='item'><rect x='24' y='196' width='62' height='24' rx='5' fill='#fff' stroke='#c9ced8'/><text font-size='13'><tspan x='55' y='212'>Extra 2</tspan></text></g>
<g class='item'><rect x='24' y='394' width='62' height='24' rx='5' fill='#fff' stroke='#c9ced8'/><text font-size='13'><tspan x='55' y='410'>Extra 3</tspan></text></g>
<g class='item'><rect x='347' y='324' width='62' height='24' rx='5' fill='#fff' stroke='#c9ced8'/><text font-size='13'><tspan x='378' y='340'>Extra 4</tspan></text></g>
<g class='item'><rect x='134' y='126' width='62' height='24' rx='5' fill='#fff' stroke='#c9ced8'/><text font-size='13'><tspan x='165' y='142'>Extra 5</tspan></text></g>
<g class='item'><rect x='347' y='394' width='62' height='24' rx='5' fill='#fff' stroke='#c9ced8'/><text font-size='13'><tspan x='378' y='410'>Extra 6</tspan></text></g>
<g class='item'><rect x='24' y='324' width='62' height='24' rx='5' fill='#fff' stroke='#c9ced8'/><text font-size='13'><tspan x='55' y='340'>Extra 7</tspan></text></g>
<g class='item'><rect x='134' y='196' width='62' height='24' rx='5' fill='#fff' stroke='#c9ced8'/><text font-size='13'><tspan x='165' y='212'>Extra 8</tspan></text></g>
<g class='item'><rect x='134' y='32' width='62' height='24' rx='5' fill='#fff' stroke='#c9ced8'/><text font-size='13'><tspan x='165' y='48'>Extra 9</tspan></text></g>
</svg>
