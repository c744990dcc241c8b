.desk { container-type: inline-size }
.tools { display: flex; align-items: center; gap: 0.15rem; margin-bottom: 0.4rem }
.segmented { margin-right: auto }
