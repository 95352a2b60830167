.bench { display: grid; grid-template-columns: repeat(auto-fit, minmax(min(18rem, 100%), 1fr)); align-items: start; gap: 2rem }
.practice { max-width: 58rem }
.result h2 { line-height: 2.375rem }
