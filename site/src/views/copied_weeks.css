.pair { display: grid; grid-template-columns: repeat(auto-fit, minmax(min(19rem, 100%), 1fr)); gap: 1.25rem }
select { width: auto; max-width: 100% }
samp { margin-left: 0.5rem }
.source-rows :global(:is(th, td)) { text-align: start; white-space: normal }

@media (max-width: 40rem) {
  samp { display: block; margin-left: 0 }
}
