<style>
  .promise { fill: #6a2c91 }
</style>
