import ../models/camera { Shape }

// A model, for an <svg> whose origin is the middle of the waterline.
pub view Shapes(shapes: List<Shape>) {
  <g stroke-linejoin="round">
    for i, shape in shapes key i {
      <polygon
        points={shape.points}
        fill="rgb({shape.red} {shape.green} {shape.blue})"
        stroke="rgb({shape.red} {shape.green} {shape.blue})"
        stroke-width={shape.outline}
      />
    }
  </g>
}
