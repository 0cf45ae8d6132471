.fields { display: flex; flex-wrap: wrap; gap: 0.6rem 1.5rem }
input { width: 4rem; height: 2rem; min-height: 0 }
p { margin: 0; overflow-wrap: anywhere }
