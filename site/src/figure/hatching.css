.exposed { top: calc(50% - 10px); height: 20px; pointer-events: none }
