<style>.loading g { animation-play-state: paused !important }</style>
<script>
const classes = document.documentElement.classList
classes.add("loading")
onload = () => requestAnimationFrame(() => requestAnimationFrame(() => classes.remove("loading")))
</script>
