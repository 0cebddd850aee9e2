.quorum { display: flex; flex-wrap: wrap; align-items: baseline; gap: .15rem 1rem; margin-block: -.5rem .75rem }
label { display: block }
input { display: inline-block; width: 3.25rem; min-height: 2rem; padding-inline: .25rem; text-align: center }
p { margin: 0; font-size: .8125rem }
