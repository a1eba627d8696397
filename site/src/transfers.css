footer { justify-content: space-between; gap: 0; margin: auto -0.5rem 0 }
