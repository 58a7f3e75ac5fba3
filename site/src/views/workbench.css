.workbench { display: grid; grid-template-columns: minmax(0, 1fr); gap: 0.9rem }
h2 { outline: none; scroll-margin-top: 8rem }
