.slider { cursor: grab; touch-action: pan-y; user-select: none }
.is-held { cursor: grabbing }
.slider[aria-readonly="true"] { cursor: pointer }
