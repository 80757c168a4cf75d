.math { font-family: var(--font-math); font-size: 1.125em }
.math var { font-size: 1em }

.fraction {
  position: relative;
  display: inline-grid;
  margin-inline: 0.125em;
  line-height: 1.3;
  text-align: center;
  vertical-align: middle;
}

.fraction > :first-child { padding-inline: 0.2em; border-bottom: 1px solid }
