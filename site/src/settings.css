.settings { display: flex; flex-wrap: wrap; gap: 0.6rem 1.75rem; margin-top: 0.7rem }
.slider { display: flex; align-items: center; gap: 0.7rem; min-height: 2rem }
input { width: clamp(9rem, 16vw, 16rem) }
output { width: min(11rem, 45vw); font-size: 0.85rem }
