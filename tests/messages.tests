import eraser { InvalidEraser, InvalidStroke, InvalidView, StaleChange }

expect "{InvalidStroke.no_points}" == "a stroke needs at least one point"
expect "{InvalidStroke.position(3)}" == "point 3's x and y must be from -1e12 to 1e12"
expect "{InvalidStroke.width(3)}" == "point 3's width must be from 0 to 1e12"
expect "{InvalidStroke.pressure(3)}" == "point 3's pressure must be finite"
expect "{InvalidEraser.radius}" == "the eraser's radius must be over 0 and at most 1e12"
expect "{InvalidEraser.crumb_length}" == "the eraser's crumb_length must be 0 or more"
expect "{InvalidEraser.position}" == "the eraser's x and y must be from -1e12 to 1e12"

expect "{InvalidView {}}"
  == "the eraser's view must have numbers from -1e12 to 1e12, and no minimum over its maximum"

expect "{StaleChange {}}" == "the strokes aren't the ones that this change was made for"
